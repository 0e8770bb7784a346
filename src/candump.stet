// The lines of a bench log, as `candump -L` writes them: (1700000000.000250) can0 7E0#021003

import codec
import ./address { CanId }
import ./frame { Data, Micros, frame_size }
import ./syntax

const micros_per_second = 1_000_000

// The bit that marks an error frame, which is a report from the CAN controller and has no address.
const error_flag = 0x2000_0000

pub type BusName = Text where is_bus_name(it)

pub type Content = classic(Data) | can_fd

pub data Entry { time: Micros, bus: BusName, id: CanId, content: Content }

pub table Problem | message: LogLine {
  layout          | "expected (SECONDS) BUS ID#DATA, as in (0.000250) can0 7E0#021003"
  bad_time        | "the time must be in seconds, as in (0.000250)"
  bad_bus         | "the name of the bus must be printable ASCII"
  bad_data        | "the data must be 0 to 8 bytes in hex"
}

fn is_bus_name(name: [u8]) -> Bool { name.size > 0 and name.all(byte => byte is '!'..='~') }

// Returns none for a line that can't be part of any message: a blank line, a comment, a remote
// frame or an error frame.
pub fn parse(line: [u8]) -> Entry? {
  var words = line.words()
  first = try words.next()
  if syntax.is_comment(line, first) { return none }

  second = words.next() else fail Problem.layout
  third = words.next() else fail Problem.layout

  // Some versions of candump add whether the frame was received or transmitted.
  if words.next() is some(fourth) and (fourth is not ['R' | 'T'] or words.next() is not none) {
    fail Problem.layout
  }

  time = parse_time(first) else fail Problem.bad_time
  bus = BusName.of(second.utf8() else fail Problem.bad_bus) else fail Problem.bad_bus
  (id_digits, some(body)) = third.cut('#') else fail Problem.layout
  if is_error_frame(id_digits) { return none }

  id = syntax.parse_id(id_digits)
  if body.starts_with("#") { return Entry { time, bus, id, content: :can_fd } }

  classic = without_raw_length(body)
  if classic is ['R'] | ['R', '0'..='8'] { return none }
  bytes = codec.from_hex(classic) else fail Problem.bad_data
  Entry { time, bus, id, content: :classic(Data.of(bytes) else fail Problem.bad_data) }
}

// A length code of 9 to 15 means eight bytes too. candump can add it after them, as in R8_E.
fn without_raw_length(body: [u8]) -> [u8] {
  if body is not [.., '_', '9' | 'A'..='F' | 'a'..='f'] { return body }
  rest = body[..body.size - 2]
  if rest.size == 2 * frame_size or rest == "R8" { rest } else { body }
}

fn is_error_frame(id_digits: [u8]) -> Bool {
  id_digits.size == 8
    and id_digits.parse_digits(16) is some(number)
    and error_flag <= number < 2 * error_flag
}

// Digits below a microsecond are dropped. Every limit is a whole number of microseconds, so that
// can't make a frame that kept one appear to break it.
fn parse_time(word: [u8]) -> Micros? {
  inside = try (try word.strip_prefix("(")).strip_suffix(")")
  (whole, after_point) = inside.cut('.')
  fraction = after_point else "0".bytes
  if not fraction.all(byte => byte.is_digit()) { return none }

  kept = fraction.first_items(6)
  micros = (try kept.parse_digits(10)) * 10.pow(6 - kept.size)
  seconds = try whole.parse_digits(10)
  Micros.of(try (try seconds.checked_mul(micros_per_second)).checked_add(micros))
}

pub fn format_time(time: Micros) -> Text {
  "{time / micros_per_second}.{(time % micros_per_second).zero_pad(6)}"
}

pub fn format_bytes(bytes: [u8]) -> Text { codec.hex(bytes).upper_ascii() }

pub fn format(time: Micros, bus: BusName, id: CanId, data: Data) -> Text {
  "({format_time(time)}) {bus} {id}#{format_bytes(data)}\n"
}
