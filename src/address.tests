fn id(digits: Str) -> CanId { parse_id(digits) else panic("not an identifier") }

fn pairing_of(texts: [Str]) -> Pairing {
  Pairing.new(texts.map(text => Pair.read(text) else panic("not a pair")))
}

test "an identifier has 3 or 8 hex digits, and fits in 11 or 29 bits" {
  expect parse_id("7e0") == :standard(0x7E0)
  expect parse_id("000007E0") == :extended(0x7E0)
  expect parse_id(each("", "7E", "07E0", "800", "20000000", "+7E", "7G0")) is none
}

test "an identifier reads back as it's printed" (any_id: CanId) {
  expect parse_id("{any_id}") == any_id
}

test "a pair is two different identifiers" {
  expect Pair.read("760:768") == Pair { sender: id("760"), receiver: id("768") }
  expect Pair.read(each("760", "760:", ":768", "760:760", "760:768:769")) is none
}

test "the standard pairs are used when none is named" {
  pairing = pairing_of([])
  expect pairing.partner(id("7E0")) == id("7E8")
  expect pairing.partner(id("7EF")) == id("7E7")
  expect pairing.partner(id("18DA0BF1")) == id("18DAF10B")
  expect pairing.partner(id(each("7DF", "7F0", "000007E0", "18DB33F1", "18DAF1F1"))) is none
}

test "named pairs take the place of the standard ones" {
  pairing = pairing_of(["760:768", "768:760"])
  expect pairing.partner(id("760")) == id("768")
  expect pairing.partner(id("768")) == id("760")
  expect pairing.partner(id("7E0")) is none
}

test "an identifier can't have two partners" {
  expect pairing_of(["760:768", each("768:761", "761:768")]) fails TwoPartners {
    id: :standard(0x768),
  }
}
