// What the modules' tests share: sample frames, and one way to run a log through a Bench.
import codec
import ./address { CanId, Pairing }
import ./bench { Bench, Observation }
import ./candump { Entry }
import ./channel { Limits }
import ./finding { Finding, Side }
import ./frame { Data, Micros }

pub const standard = Limits { timeout: 1_000_000, tolerance: 0 }

// A message of the 22 bytes 1 to 22, whose last piece is padded.
pub const first = "1016010203040506"
pub const one = "210708090A0B0C0D"
pub const two = "220E0F1011121314"
pub const three = "231516AAAAAAAAAA"

// Replies. The grants are for all the rest, one piece and two pieces, with no gap.
pub const go = "300000"
pub const go_one = "300100"
pub const go_two = "300200"
pub const wait = "310000"
pub const overflow = "320000"

// Frames for a test to draw. Only a well-formed grant has a block size.
pub table Sample | is_reply: Bool | bytes: Str         | block_size: Int? {
  single         | false          | "013E"             | none
  short_first    | false          | "1008010203040506" | none
  long_first     | false          | "1014010203040506" | none
  piece_one      | false          | "210708090A0B0C0D" | none
  piece_two      | false          | "220E0F1011121314" | none
  junk           | false          | "FF"               | none
  grant_one      | true           | "300100"           | 1
  padded_grant   | true           | "300105AAAAAAAAAA" | 1
  grant_all      | true           | "30007F"           | 0
  reserved_gap   | true           | "3000FA"           | 0
  wait           | true           | "310000"           | none
  overflow       | true           | "320000"           | none
  short_grant    | true           | "3000"             | none
  bad_reply      | true           | "330000"           | none
}

pub fn bytes_of(hex: Str) -> List<u8> { codec.from_hex(hex) else panic("not hex") }

// A frame of the pair 7E0:7E8.
pub fn entry_from(side: Side, time: Micros, data: Data) -> Entry {
  id = CanId.standard(if side == :sender { 0x7E0 } else { 0x7E8 })
  Entry { time, bus: "can0", id, content: :classic(data) }
}

// A frame of no pair, which only shows that the logger was running.
fn other_traffic(time: Micros) -> Entry {
  Entry { time, bus: "can0", id: :standard(0x123), content: :classic([]) }
}

// What each frame of a standard pair shows, and then what the end of the log does.
pub fn observe_all(
  entries: [Entry],
  limits: Limits = standard,
  first_line: Size = 1,
) -> List<Observation> {
  var checker = Bench(Pairing([]), limits), observations = List<Observation>()
  for index, entry in entries {
    observations.push(checker.observe(first_line + index, entry) else continue)
  }

  observations + checker.finish()
}

// Each word is a frame in hex, on a line of its own and 1 ms after the one before, or a pause such
// as +500, which adds that many microseconds. The log runs from time 0 to the end of any last
// pause.
pub fn observe_script(script: Str, limits: Limits) -> List<Observation> {
  var entries: List<Entry> = [other_traffic(0)], now = 0
  for word in script.words() {
    if word.strip_prefix("+") is some(pause) {
      now += pause.to_int() else panic("not a pause")
      continue
    }

    now += 1000
    data = bytes_of(word)
    entries.push(entry_from(if frame.is_reply(data) { :receiver } else { :sender }, now, data))
  }

  // The script's own frames are numbered from 1.
  observe_all(entries + [other_traffic(now)], limits, first_line: 0)
}

pub fn findings_in(observations: [Observation]) -> List<Finding> {
  observations.flat_map(seen => seen.findings)
}
