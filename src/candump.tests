test "reads a line, with or without a direction" {
  expect parse("(1700000000.000250)  can0 7e0#021003{each("", " R", " T")}") == Entry {
    time: 1_700_000_000_000_250,
    bus: "can0",
    id: :standard(0x7E0),
    content: :classic([2, 0x10, 3]),
  }

  expect parse("(0.0) can0 7E0#")?.content == :classic([])
  expect parse("(0.0) can0 7E0##1001122334455667788")?.content == :can_fd
}

test "skips the lines that can't be part of a message" {
  expect parse(each("", "  ", "# a comment")) is none
  expect parse("(0.0) can0 {each("7E0#R", "7E0#R8", "20000004#0004000000000000")}") is none
}

test "only white space may follow a carriage return in a comment" {
  expect parse(each("# a\r", "# a\r\r \t", "\r# a")) is none
  expect parse(each("#\ra", "# a\r# b", " # a\r \r(0.0) can0 7E0#013E\r")) fails :lone_return
}

test "a time has any number of decimals, and is kept in microseconds" {
  expect parse_time("(2)") == 2_000_000
  expect parse_time("(2.5)") == 2_500_000
  expect parse_time("(2.000001999)") == 2_000_001
  expect parse_time("(9223372036854.775807)") == Int.max_value()
  expect parse_time(each("(9223372036854.775808)", "(9223372036855)")) is none
  expect parse_time(each("2.5", "()", "(2.)", "(.5)", "(-1.0)", "(1.0000000x)", "(1.2.3)")) is none
}

test "says what's wrong with a line" {
  expect parse(each("can0 7E0#00", "(0.0) can0 7E0", "(0.0) can0 7E0#02 10")) fails :layout
  expect parse(each("(0.0)", "(0.0) can0 7E0#02 RT", "(0.0) can0 7E0#02 R T")) fails :layout
  expect parse("(noon) can0 7E0#00") fails :bad_time
  expect parse("(0.0) cän0 7E0#00") fails :bad_bus
  expect parse(concat(["(0.0) can", [u8(0xFF)], " 7E0#00"])) fails :bad_bus
  expect parse("(0.0) can0 {each("800", "7E", "40000000")}#00") fails :bad_id
  expect parse("(0.0) can0 7E0#{each("0", "0G", "Rx", "000102030405060708")}") fails :bad_data
}

test "a line reads back as it was written" (time: Micros, id: CanId, data: Data) {
  expect parse(format(time, "can1", id, data))
    == Entry { time, bus: "can1", id, content: :classic(data) }
}

// On the bus, a length code of 9 to 15 means eight bytes too.
type LengthCode = Int where 0 <= it <= 15

test "every classic frame that candump can write is read" (
  id: CanId,
  bytes: [u8; 8],
  code: LengthCode,
) {
  size = min(code, 8)
  raw_length = if code > 8 { "_{each(code.hex(1), code.hex(1).upper_ascii())}" } else { "" }
  ending = raw_length + each("", " R", " T")
  expect parse("(0.0) can0 {id}#{format_bytes(bytes[..size])}{ending}")
    == Entry { time: 0, bus: "can0", id, content: :classic(copy bytes[..size]) }
  expect parse("(0.0) can0 {id}#R{size}{ending}") is none
}

test "and no other suffix is" {
  full = each("1122334455667788", "R8")
  for byte in 0..=255 {
    if "9ABCDEFabcdef".bytes.has(u8(byte)) { continue }
    expect parse(concat(["(0.0) can0 123#{full}_", [u8(byte)]])) fails :bad_data
  }

  for suffix in ["_", "_EE", "_0E", "__E", "_E_E", "_E00", "-E"] {
    expect parse("(0.0) can0 123#{full}{suffix}") fails :bad_data
  }

  for body in ["", "11", "11223344556677", "112233445566778", "112233445566778899", "R", "R7"] {
    expect parse("(0.0) can0 123#{body}_E") fails :bad_data
  }
}

test "no line causes a panic" (junk: List<u8>) {
  (before, after) = each(("", ""), ("(", ") can0 7E0#00"), ("(0.0) can0 ", ""))
  _ = parse(concat([before, junk, after])) catch _ { return }
}

// Main can't fail a log for a line that was skipped, so one with data never may be.
test "a line that has lost its end is never skipped" (time: Micros, id: CanId, data: Data) {
  line = format(time, "can0", id, data)
  for size in 1..=line.size {
    entry = parse(line[..size]) catch _ { continue }
    expect entry is not none
  }
}
