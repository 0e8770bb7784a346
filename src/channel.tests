import codec
import ./frame

// Each word is a frame in hex, on a line of its own and 1 ms after the one before.
fn findings_of(script: Str) -> List<Finding> {
  var channel = Channel.idle, findings = List<Finding>()
  for index, word in script.words().list() {
    at = Stamp { line: index + 1, time: index * 1000 }
    decoded = frame.decode(bytes_of(word)) catch defect {
      findings += channel.observe_defect(defect)
      continue
    }

    findings += channel.observe(at, decoded)
  }

  findings + channel.finish()
}

fn bytes_of(hex: Str) -> List<u8> { codec.from_hex(hex) else panic("not hex") }

// A message of the 22 bytes 1 to 22, whose last piece is padded.
const first = "1016010203040506"
const one = "210708090A0B0C0D"
const two = "220E0F1011121314"
const three = "231516AAAAAAAAAA"
const go = "300000"

fn whole(first_line: Size) -> Finding { :delivered(first_line, List.filled_by(22, i => u8(i + 1))) }

fn after(received: Size) -> Progress { Progress { first_line: 1, received, length: 22 } }

test "a message is rebuilt without its padding" {
  expect findings_of("023E00AAAAAAAAAA") == [:delivered(1, [0x3E, 0])]
  expect findings_of("{first} {go} {one} {two} {each(three, "231516")}") == [whole(1)]
}

test "payload that looks like padding is kept" {
  expect findings_of("1008AAAAAAAAAAAA {go} 21AAAAAAAAAAAAAA")
    == [:delivered(1, List.filled(8, u8(0xAA)))]
}

test "piece 15 is followed by piece 0" {
  pieces = List.filled_by(17, i => "2{((i + 1) % 16).hex(1)}00000000000000").join(" ")
  expect findings_of("107D000000000000 {go} {pieces}") == [:delivered(1, List.filled(125, u8(0)))]
}

test "a skipped number abandons the message, even if the piece comes later" {
  expect findings_of("{first} {go} {one} {three} {two} {three}")
    == [:fault(:misfit(:wrong_number(2, 3))), :abandoned(after(13))]
}

test "a repeated number abandons the message, and the next message is rebuilt" {
  expect findings_of("{first} {go} {one} {one} {first} {go} {one} {two} {three}")
    == [:fault(:misfit(:wrong_number(2, 1))), :abandoned(after(13)), whole(5)]
}

test "a piece that's too short abandons the message" {
  expect findings_of("{first} {go} 210708 {two}")
    == [:fault(:misfit(:short(7))), :abandoned(after(6))]
  expect findings_of("{first} {go} {one} {two} 2315")
    == [:fault(:misfit(:short(2))), :abandoned(after(20))]
}

test "a new message abandons the one under way" {
  expect findings_of("{first} {go} {one} 013E {two} {three}")
    == [:fault(:interrupted), :abandoned(after(13)), :delivered(4, [0x3E])]
  expect findings_of("{first} {go} {first} {go} {one} {two} {three}")
    == [:fault(:interrupted), :abandoned(after(6)), whole(3)]
}

test "a run of pieces with no message is one fault" {
  expect findings_of("013E {one} {two}") == [:delivered(1, [0x3E]), :fault(:stray_piece)]
}

test "a malformed frame is a fault, and doesn't end the message" {
  expect findings_of("{first} {go} {one} 40 {two} {three}")
    == [:fault(:malformed(:unknown_kind)), whole(1)]
  expect findings_of("10160102 {go} {one}") == [:fault(:malformed(:short_first))]
}

test "a log may end in the middle of a message" {
  expect findings_of("{first} {go} {one}") == [:cut_off(after(13))]
}
