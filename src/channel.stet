// Follows the messages that one sender sends to one receiver.

import ./assembly { Assembly }
import ./finding { Fault, Finding, Progress, Stamp }
import ./frame { Chunk, Defect, Frame, PieceNumber }

// A long message that's under way.
pub data Transfer { first_line: Size, assembly: Assembly } where not assembly.is_complete()

fn Transfer.progress(self) -> Progress {
  Progress { first_line: @first_line, received: @assembly.payload.size, length: @assembly.length }
}

pub type Channel =
  | idle
  | receiving(Transfer)
  // A message has gone wrong. What's left of it may still arrive, and isn't a new fault.
  | draining

pub fn Channel.observe(edit self, at: Stamp, frame: Frame) -> List<Finding> {
  require frame.is_well_formed()

  match frame {
    :single(payload) => {
      findings = @interrupt()
      findings + [Finding.delivered(at.line, payload)]
    }
    :first(length, bytes) => {
      findings = @interrupt()
      self = :receiving(Transfer { first_line: at.line, assembly: Assembly(length, bytes) })
      findings
    }
    :piece(number, bytes) => @observe_piece(number, bytes)
    :reply(_) => []
  }
}

// As the standard says, a message carries on past a frame that makes no sense.
pub fn Channel.observe_defect(edit self, defect: Defect) -> List<Finding> {
  if self is :idle and not defect.is_reply { self = :draining }
  [:fault(:malformed(defect))]
}

pub fn Channel.finish(self) -> List<Finding> {
  if self is :receiving(transfer) { [:cut_off(transfer.progress())] } else { [] }
}

// Makes way for a new message.
fn Channel.interrupt(edit self) -> List<Finding> {
  if self is :receiving(transfer) { return @abandon(transfer.progress(), :interrupted) }
  self = :idle
  []
}

fn Channel.abandon(edit self, progress: Progress, fault: Fault) -> List<Finding> {
  self = :draining
  [:fault(fault), :abandoned(progress)]
}

fn Channel.observe_piece(edit self, number: PieceNumber, bytes: Chunk) -> List<Finding> {
  match replace(edit self, :draining) {
    :idle => [:fault(:stray_piece)]
    :draining => []
    :receiving(transfer) => @add_piece(transfer, number, bytes)
  }
}

fn Channel.add_piece(
  edit self,
  take transfer: Transfer,
  number: PieceNumber,
  bytes: Chunk,
) -> List<Finding> {
  progress = transfer.progress()
  var assembly = take transfer.assembly
  assembly.add(number, bytes) catch misfit { return @abandon(progress, :misfit(misfit)) }
  if assembly.is_complete() {
    self = :idle
    return [:delivered(progress.first_line, assembly.payload)]
  }

  self = :receiving(Transfer { first_line: progress.first_line, assembly })
  []
}
