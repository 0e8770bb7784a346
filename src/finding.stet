// What the checker can find in a log.

import ./assembly { Misfit }
import ./frame { Defect, Length, Micros }

// Where a frame is in the log.
pub data Stamp { line: Size, time: Micros }

pub type Side = sender | receiver

// A way to break the agreement.
pub type Fault = malformed(Defect) | misfit(Misfit) | interrupted | stray_piece

pub table blame(fault: Fault) -> Side {
  :malformed(defect) => if defect.is_reply { :receiver } else { :sender }
  :misfit(_)         => :sender
  :interrupted       => :sender
  :stray_piece       => :sender
}

// How far a message got.
pub data Progress { first_line: Size, received: Size, length: Length }

pub type Finding =
  | delivered(first_line: Size, payload: List<u8>)
  | fault(Fault)
  | abandoned(Progress)
  | cut_off(Progress)  // The log ends in the middle of the message.
