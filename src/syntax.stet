// What's written the same way in a log, in a terms file or on the command line.

import codec
import ./address { CanId }

pub table Problem | message: LogLine {
  bad_id          | "the identifier must be 3 hex digits up to 7FF, or 8 up to 1FFFFFFF"
  lone_return     | "a comment goes on after a carriage return; end lines with LF or CR LF"
}

// Fails if the comment goes on after a carriage return, since what follows may have been meant as
// lines of their own.
pub inline fn is_comment(line: [u8], first_word: [u8]) -> Bool {
  if not first_word.starts_with("#") { return false }
  if line.trim().has('\r') { fail Problem.lone_return }
  true
}

pub fn parse_id(digits: [u8]) -> CanId { address.parse_id(digits) else fail Problem.bad_id }

// A byte is two hex digits.
pub fn parse_byte(text: Str) -> u8? {
  some([byte]) = codec.from_hex(text) else return none
  byte
}
