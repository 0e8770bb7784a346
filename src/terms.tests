fn terms_of(text: Str) -> Terms {
  var terms = Terms()
  for line in text.split('\n') { add_line(edit terms, line) }
  terms
}

fn rule_of(written: Str) -> Rule { terms_of("768 {written}").value_at(0)[0].rule }

test "identifiers and their terms keep the file's order and spelling" {
  terms = terms_of("# brake unit\r\n768 waits=02\tpadding=aa\n\n  # tester\n18daf10b delay=1s\r\n")
  expect terms.keys() == [CanId.standard(0x768), CanId.extended(0x18DA_F10B)]
  expect terms.values().map(listed => listed.map(term => term.written).join(" "))
    == ["waits=02 padding=aa", "delay=1s"]
}

test "each term has its own kind of value" {
  expect rule_of(each("delay=2500us", "delay=2.5ms", "delay=0.0025s")) == :delay(2500)
  expect rule_of("waits=0") == :waits(0)
  expect rule_of("block=4..16") == :block(Range { low: 4, high: 16 })
  expect rule_of(each("gap=500us..10ms", "gap=0.5ms..10ms"))
    == :gap(Range { low: 500, high: 10_000 })
  expect rule_of(each("padding=AA", "padding=aa")) == :padding(0xAA)
}

test "a single value is a range too" {
  expect rule_of(each("block=0", "block=0..0")) == :block(Range { low: 0, high: 0 })
  expect rule_of(each("gap=1ms", "gap=1000us..1ms")) == :gap(Range { low: 1000, high: 1000 })
}

test "a value that can't be read is refused" {
  expect rule_of("delay={each("", "25", "-1ms", "1ms..2ms", "fast")}") fails :bad_time
  expect rule_of(
    "gap={each("1ms..", "..1ms", "1..5ms", "100us...5ms", "1ms..2ms..3ms")}"
  ) fails :bad_time
  expect rule_of("waits={each("", "-1", "1..2", "2ms", "99999999999999999999")}") fails :bad_number
  expect rule_of("block={each("4..", "4-16", "0x10")}") fails :bad_number
  expect rule_of("padding={each("", "A", "AAAA", "none")}") fails :bad_byte
  expect rule_of(each("block=16..4", "gap=10ms..500us")) fails :backward_range
}

test "so is a line that has no terms, or an unknown or repeated one" {
  expect terms_of(each("768", "768 waits", "768 waits=1 # brakes")) fails :layout
  expect terms_of(each("waits=1", "68 waits=1", "800 waits=1")) fails :bad_id
  expect terms_of(each("768 speed=1", "768 Waits=1", "768 =1")) fails :unknown_term
  expect terms_of("768 waits=1 block=1 waits={each(1, 2)}") fails :repeated_term
}

test "an identifier has one line, however it's spelled" {
  expect terms_of("7E8 waits=1\n7e8 block=1") fails :repeated_id
  expect terms_of("7E8 waits=1\n000007E8 waits=1").size == 2
}

test "a lone carriage return hides no terms" {
  expect terms_of("# bench 4\r768 waits=1") fails :lone_return
  expect terms_of("760 waits=1\r768 block=1") fails :layout
}
