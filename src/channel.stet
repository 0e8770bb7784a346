// Follows the messages that one sender sends to one receiver.

import ./agreement {
  announced, carried, has_room, last_piece_time, latest_gap, latest_grant, piece_count,
  pieces_since_grant, waits_in_a_row,
}
import ./assembly { Assembly }
import ./conduct { Conduct, Delay }
import ./excuses { Ending, Excuses }
import ./finding { Fault, Finding, Progress, Stamp, blame }
import ./frame { Chunk, Defect, Frame, Micros, PieceNumber, Reply, TimedFrame, frame_size }
import ./judgment { Message, Scene, Watch, lists }
import ./pacing { Pacing }

pub data Limits {
  timeout: Micros,  // How long either side may keep the other waiting.
  // By how much a gap, or the wait before a retry, may fall short, to allow for the logger's
  // jitter.
  tolerance: Micros,
  gap_within_blocks: Bool = false,  // Whether a block's first piece needn't keep the gap.
}

// A long message that's under way.
pub type Transfer {
  first_line: Size,
  last_step: Stamp,  // The latest frame that wasn't ignored, which starts the timeout.
  assembly: Assembly,
  pacing: Pacing = Pacing(),
  // The sender has done something after which nobody can say when a reply is due. From then on,
  // the receiver isn't blamed for when it replies.
  is_out_of_step: Bool = false,
  has_run_ahead: Bool = false,          // The sender has sent a piece without permission.
  was_hurried: Bool = false,            // A piece has come too soon since the latest reply.
  waits: Size = 0,                      // How many of its latest steps were waits.
  frames: ProofOnly<List<TimedFrame>>,  // Those that weren't ignored.
}
  // All that the checker keeps is what someone who had watched the frames would work out.
  claim @frames.last() is some(last) and last.time == @last_step.time
  claim @assembly.length == announced(@frames) and @assembly.pieces == piece_count(@frames)
  claim @assembly.is_complete() or @assembly.payload == carried(@frames)
  claim @pacing.gap == latest_gap(@frames) and @pacing.last_piece == last_piece_time(@frames)
  claim @waits == waits_in_a_row(@frames)
  claim @pacing.is_in_block == (pieces_since_grant(@frames) > 0)
  claim match @pacing.allowance {
    :nothing => not has_room(@frames)
    :pieces(left) => latest_grant(@frames) is some(grant)
      and grant.block_size > 0
      and left == grant.block_size - pieces_since_grant(@frames)
    :all_the_rest => latest_grant(@frames) is some(grant) and grant.block_size == 0
  }

// Once the sender has run ahead, the receiver may count a block from an earlier piece than we do.
fn Transfer.may_owe_reply(self) -> Bool {
  @pacing.awaits_reply() or (@has_run_ahead and @pacing.allowance is :pieces(_))
}

fn Transfer.progress(self) -> Progress {
  Progress { first_line: @first_line, received: @assembly.payload.size, length: @assembly.length }
}

// The sender's time only starts to run out once the gap lets it send. The receiver's is also over
// if the sender waits it out and then begins a new message.
fn Transfer.is_stalled(self, now: Micros, begins_message: Bool, limits: Limits) -> Bool {
  waited = now - @last_step.time
  if not @pacing.awaits_reply() { return waited - @pacing.gap > limits.timeout }
  if begins_message { waited >= limits.timeout - limits.tolerance } else { waited > limits.timeout }
}

// A receiver may have lost pieces that came out of step or too soon. Then its silence is no fault.
fn Transfer.stall_fault(self) -> Fault? {
  if not @pacing.awaits_reply() { return Fault.no_piece(@last_step) }
  may_have_lost_piece = @was_hurried or (@is_out_of_step and @assembly.pieces > 0)
  if may_have_lost_piece { none } else { Fault.no_reply(@last_step) }
}

pub type Unfinished = Transfer where not it.assembly.is_complete()

pub type Stage =
  // The log has only just begun, perhaps in the middle of a message.
  | unseen
  | idle
  | receiving(Unfinished)

pub type Channel { pub readonly stage: Stage = :unseen, excuses: Excuses = Excuses() }
  claim if @stage is :unseen { @excuses.covers_piece and @excuses.covers_reply }

pub spec fn Channel.watch(self) -> Watch {
  scene: Scene = match @stage {
    :unseen => :unseen
    :idle => :idle
    :receiving(transfer) => :open(Message {
      first_line: transfer.first_line,
      last_step: transfer.last_step,
      frames: transfer.frames,
      is_out_of_step: transfer.is_out_of_step,
      has_run_ahead: transfer.has_run_ahead,
      was_hurried: transfer.was_hurried,
    })
  }

  is_between_messages = @stage is not :receiving(_)
  Watch {
    scene,
    excuses_piece: is_between_messages and @excuses.covers_piece,
    excuses_reply: is_between_messages and @excuses.covers_reply,
    may_resume: is_between_messages and @excuses.may_resume,
    unanswered: @excuses.unanswered,
  }
}

pub fn Channel.new() -> Channel {
  claim result.watch() == Watch {}

  Channel {}
}

spec fn assembly_of(channel: Channel) -> Assembly? {
  if channel.stage is :receiving(transfer) { transfer.assembly } else { none }
}

spec fn delivers(findings: [Finding]) -> Bool {
  any found in findings { found is :delivered(_, _) }
}

spec fn reports_loss(findings: [Finding]) -> Bool {
  any found in findings { found is :abandoned(_) | :refused(_) }
}

// Nothing is delivered, and the message under way is either untouched or reported as lost.
spec fn adds_nothing(before: Channel, after: Channel, findings: [Finding]) -> Bool {
  not delivers(findings)
    and (assembly_of(after) == assembly_of(before)
      or (assembly_of(after) is none and reports_loss(findings)))
}

// Whether this is the next piece of the message, with enough bytes.
spec fn fits(assembly: Assembly, number: Int, bytes: [u8]) -> Bool {
  number == (assembly.pieces + 1) % 16
    and bytes.size >= min(7, assembly.length - assembly.payload.size)
}

// What a piece does. One that doesn't fit abandons the message. One that does adds its bytes up to
// the announced length, and delivers the message exactly when that is reached.
spec fn takes_piece(
  before: Assembly,
  number: Int,
  bytes: [u8],
  after: Channel,
  findings: [Finding],
) -> Bool {
  if not fits(before, number, bytes) {
    return assembly_of(after) is none and reports_loss(findings) and not delivers(findings)
  }

  missing = before.length - before.payload.size
  if missing > 7 {
    return not delivers(findings)
      and assembly_of(after) is some(grown)
      and grown.payload == before.payload + bytes
      and grown.length == before.length
      and grown.pieces == before.pieces + 1
  }

  assembly_of(after) is none and delivers(findings) and every found in findings {
    if found is :delivered(_, payload) { payload == before.payload + bytes[..missing] }
  }
}

// Ends the excuses that the quiet before a frame has outlasted. Call this before each frame, and
// before its `advance`.
pub fn Channel.settle(edit self, quiet: Micros, is_reply: Bool, limits: Limits) {
  claim adds_nothing(old self, self, [])
  claim @watch() == (old self).watch().after_quiet(quiet, is_reply, limits.timeout)

  @excuses.fall_quiet(quiet, is_reply, limits.timeout)
  if @stage is :unseen and not @excuses.covers_reply { @stage = :idle }
}

// Abandons the message under way if its time has run out. Call this before each frame, saying
// whether that begins a message, and before `finish`.
pub inline fn Channel.advance(
  edit self,
  now: Micros,
  begins_message: Bool,
  limits: Limits,
) -> List<Finding> {
  spec before = (old self).watch()
  claim adds_nothing(old self, self, result)
  claim @watch() == before.after_silence(now, begins_message, limits)
  claim every found: Finding {
    lists(result, found, before.silence_shows(now, begins_message, limits, found))
  }

  :receiving(transfer) = @stage else return []
  if not transfer.is_stalled(now, begins_message, limits) { return [] }
  @excuses.give_up_on_reply()
  progress = transfer.progress()
  if transfer.stall_fault() is some(fault) { return @abandon(progress, fault) }
  @end_message(:abandoned)
  [:abandoned(progress)]
}

// What terms judge of a frame. Call this between its `advance` and its `observe`.
pub fn Channel.conduct(self, now: Micros, frame: Frame) -> Conduct {
  var delay: Delay? = none, waits: Size? = none
  if @stage is :receiving(transfer) and not transfer.is_out_of_step {
    elapsed = now - transfer.last_step.time
    if frame is :reply(reply) and transfer.pacing.awaits_reply() {
      if not transfer.was_hurried { delay = Delay { elapsed, gap: 0 } }
      waits = if reply is :wait { transfer.waits + 1 } else { 0 }
    } else if frame is :piece(_, _) and not transfer.pacing.awaits_reply() {
      delay = Delay { elapsed, gap: transfer.pacing.gap }
    }
  }

  grant = if frame is :reply(:proceed(granted)) { granted } else { none }
  Conduct { delay, waits, grant, padding_start: @padding_start(frame) }
}

// Only the piece that its message needs next is known to have padding.
fn Channel.padding_start(self, frame: Frame) -> Size {
  match (frame, @stage) {
    (:single(payload), _) => 1 + payload.size
    (:reply(_), _) => 3
    (:piece(number, _), :receiving(transfer)) if number == transfer.assembly.next_number() => {
      1 + transfer.assembly.next_size()
    }
    else => frame_size
  }
}

pub fn Channel.observe(edit self, at: Stamp, frame: Frame, limits: Limits) -> List<Finding> {
  require frame.is_well_formed()

  spec watched = (old self).watch()
  claim @watch() == watched.after_frame(at, frame, limits)
  claim every found: Finding {
    lists(result, found, watched.frame_shows(at, frame, limits, found))
  }

  claim match frame {
    :single(payload) => assembly_of(self) is none and delivers(result) and every found in result {
      if found is :delivered(_, delivered) { delivered == payload }
    }
    :first(length, bytes) => not delivers(result)
      and assembly_of(self) is some(begun)
      and (begun.length == length and begun.payload == bytes and begun.pieces == 0)
    :piece(number, bytes) => if assembly_of(old self) is some(before) {
      takes_piece(before, number, bytes, self, result)
    } else {
      adds_nothing(old self, self, result)
    }
    :reply(_) => adds_nothing(old self, self, result)
  }

  // A new message never silently takes the place of another.
  claim if old @stage is :receiving(_) and frame is :single(_) | :first(_, _) {
    reports_loss(result)
  }

  // Neither side is blamed for a frame that the other sent.
  claim every found in result {
    if found is :fault(fault) { (blame(fault) == :receiver) == (frame is :reply(_)) }
  }

  if frame is :reply(reply) {
    @excuses.hear_reply(reply, at.time, limits.timeout)
  } else if @stage is :receiving(transfer) and transfer.may_owe_reply() {
    @excuses.owe_reply(at.time)
  }

  // A frame leaves the channel idle, unless it begins a message or the one under way is put back.
  before = replace(edit @stage, :idle)
  match frame {
    :single(payload) => {
      @end_message(if before is :receiving(_) { :interrupted } else { :in_step })
      before.interruption() + [Finding.delivered(at.line, payload)]
    }
    :first(length, bytes) => {
      // A reply to an earlier message may already be on its way.
      is_out_of_step =
        before is :receiving(_) or @excuses.expects_old_reply(at.time, limits.timeout)

      @stage = :receiving(Transfer {
        first_line: at.line,
        last_step: at,
        assembly: Assembly(length, bytes),
        is_out_of_step,
        frames: proof_only([TimedFrame { time: at.time, frame }]),
      })

      before.interruption()
    }
    :piece(number, bytes) => match take before {
      :unseen => [:missed_start]
      :idle => {
        is_excused = @excuses.covers_piece
        @excuses.suspect_message()
        if is_excused { [] } else { [:fault(:stray_piece)] }
      }
      :receiving(transfer) => @add_piece(transfer, at, number, bytes, limits)
    }
    :reply(reply) => match take before {
      :unseen => [:missed_start]
      :idle => if @excuses.covers_reply { [] } else { [:fault(:stray_reply)] }
      :receiving(transfer) => @add_reply(transfer, at, reply)
    }
  }
}

// As the standard says, a message carries on past a frame that makes no sense, unless that's the
// awaited reply and its status is unknown.
pub fn Channel.observe_defect(edit self, defect: Defect) -> List<Finding> {
  spec before = (old self).watch()
  claim adds_nothing(old self, self, result)
  claim @watch() == before.after_defect(defect)
  claim every found: Finding { lists(result, found, before.defect_shows(defect, found)) }

  fault = Fault.malformed(defect)
  if edit @stage is :receiving(transfer) {
    if defect is :unknown_status and transfer.pacing.awaits_reply() {
      return @abandon(transfer.progress(), fault)
    }

    if not defect.is_reply { transfer.is_out_of_step = true }
  } else if not defect.is_reply {
    @stage = :idle
    @excuses.suspect_message()
  }

  [:fault(fault)]
}

pub fn Channel.finish(self) -> List<Finding> {
  claim every found: Finding { lists(result, found, @watch().cut_shows(found)) }

  if @stage is :receiving(transfer) { [:cut_off(transfer.progress())] } else { [] }
}

// What a new message shows of the one that was under way.
fn Stage.interruption(self) -> List<Finding> {
  :receiving(transfer) = self else return []
  [:fault(:interrupted), :abandoned(transfer.progress())]
}

fn Channel.abandon(edit self, progress: Progress, fault: Fault) -> List<Finding> {
  @end_message(:abandoned)
  [:fault(fault), :abandoned(progress)]
}

fn Channel.end_message(edit self, ending: Ending) {
  @stage = :idle
  @excuses.end_message(ending)
}

// A piece that comes too early is a fault, but its bytes still belong to the message.
fn Channel.add_piece(
  edit self,
  take before: Unfinished,
  at: Stamp,
  number: PieceNumber,
  bytes: Chunk,
  limits: Limits,
) -> List<Finding> {
  var transfer: Transfer = before, findings = List<Finding>()
  if transfer.pacing.awaits_reply() {
    findings.push(:fault(:no_permission(number)))
    transfer.is_out_of_step = true
    transfer.has_run_ahead = true
  }

  owes_gap = transfer.pacing.is_in_block or not limits.gap_within_blocks
  if owes_gap and transfer.pacing.short_gap(at.time, limits.tolerance) is some(elapsed) {
    findings.push(:fault(:too_soon(number, elapsed, transfer.pacing.gap)))
    transfer.was_hurried = true
  }

  transfer.assembly.add(number, bytes) catch misfit {
    return findings + @abandon(transfer.progress(), :misfit(misfit))
  }

  transfer.last_step = at
  transfer.waits = 0
  transfer.pacing.count_piece(at.time)
  transfer.frames =
    proof_only(transfer.frames + [TimedFrame { time: at.time, frame: :piece(number, bytes) }])

  if transfer.assembly.is_complete() {
    @end_message(if transfer.is_out_of_step { :delivered_out_of_step } else { :in_step })
    findings.push(:delivered(transfer.first_line, transfer.assembly.into_payload()))
  } else {
    @stage = :receiving(transfer)
  }

  findings
}

fn Channel.add_reply(
  edit self,
  take transfer: Unfinished,
  at: Stamp,
  reply: Reply,
) -> List<Finding> {
  if not transfer.pacing.awaits_reply() and not transfer.is_out_of_step {
    @stage = :receiving(transfer)
    return [:fault(:reply_in_block)]
  }

  var findings = List<Finding>()
  match reply {
    :proceed(grant) => {
      transfer.pacing.apply(grant)
      if grant.has_reserved_gap() { findings.push(:fault(:reserved_gap(grant.gap_code))) }
    }
    :wait => {}
    :overflow => return @refuse(transfer)
  }

  transfer.last_step = at
  transfer.was_hurried = false
  transfer.waits = if reply is :wait { transfer.waits + 1 } else { 0 }
  transfer.frames =
    proof_only(transfer.frames + [TimedFrame { time: at.time, frame: :reply(reply) }])

  @stage = :receiving(transfer)
  findings
}

// A receiver may refuse a message, but only before it has taken any piece.
fn Channel.refuse(edit self, transfer: Transfer) -> List<Finding> {
  if transfer.assembly.pieces > 0 and not transfer.is_out_of_step {
    return @abandon(transfer.progress(), :late_refusal)
  }

  @end_message(if transfer.is_out_of_step { :refused_out_of_step } else { :in_step })
  [:refused(transfer.progress())]
}
