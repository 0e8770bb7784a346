// What the checker can find in a log.

import ./assembly { Misfit }
import ./frame { Defect, Length, Micros, PieceNumber }

// Where a frame is in the log.
pub data Stamp { line: Size, time: Micros }

pub type Side = sender | receiver

// A way to break the agreement.
pub type Fault =
  | malformed(Defect)
  | misfit(Misfit)
  | interrupted
  | stray_piece
  | no_permission(PieceNumber)
  | too_soon(number: PieceNumber, elapsed: Int, gap: Micros)
  | no_piece(since: Stamp)
  | no_reply(since: Stamp)
  | stray_reply
  | reply_in_block
  | reserved_gap(code: u8)
  | late_refusal

pub table blame(fault: Fault) -> Side {
  :malformed(defect) => if defect.is_reply { :receiver } else { :sender }
  :misfit(_)         => :sender
  :interrupted       => :sender
  :stray_piece       => :sender
  :no_permission(_)  => :sender
  :too_soon(_, _, _) => :sender
  :no_piece(_)       => :sender
  :no_reply(_)       => :receiver
  :stray_reply       => :receiver
  :reply_in_block    => :receiver
  :reserved_gap(_)   => :receiver
  :late_refusal      => :receiver
}

// How far a message got.
pub data Progress { first_line: Size, received: Size, length: Length }

pub type Finding =
  | delivered(first_line: Size, payload: List<u8>)
  | fault(Fault)
  | abandoned(Progress)
  | refused(Progress)  // The receiver has no room for the message.
  | cut_off(Progress)  // The log ends in the middle of the message.
  | missed_start       // The log begins in the middle of a message.
