// CAN identifiers, and which of them talk to each other.

// An 11-bit identifier is a different address from a 29-bit one with the same number.
pub type CanId = standard(StandardNumber) | extended(ExtendedNumber)
pub type StandardNumber = Int where 0 <= it <= 0x7FF
pub type ExtendedNumber = Int where 0 <= it <= 0x1FFF_FFFF

// As in a log, three hex digits are an 11-bit identifier, and eight are a 29-bit one.
pub fn parse_id(digits: [u8]) -> CanId? {
  number = try digits.parse_digits(16)
  match digits.size {
    3 => CanId.standard(try StandardNumber.of(number))
    8 => CanId.extended(try ExtendedNumber.of(number))
    else => none
  }
}

pub CanId is Shown {
  fn text(self) -> Text {
    match self {
      :standard(number) => number.hex(3).upper_ascii()
      :extended(number) => number.hex(8).upper_ascii()
    }
  }
}

// Messages go out under the sender's identifier, and replies come back under the receiver's.
pub data Pair { sender: CanId, receiver: CanId }

pub fn Pair.reversed(self) -> Pair { Pair { sender: @receiver, receiver: @sender } }

pub Pair is Shown {
  fn text(self) -> Text { "{@sender}:{@receiver}" }
}

pub Pair is FromText {
  misfit = "must be two different identifiers of 3 or 8 hex digits, as in 760:768"

  fn read(text: Str) -> Pair? {
    (left, right) = text.cut(':')
    pair = Pair { sender: try parse_id(left), receiver: try parse_id(try right) }
    if pair.sender == pair.receiver { none } else { pair }
  }
}

// The pairs of ISO 15765: 7E0 to 7E7 with 7E8 to 7EF, and 18DAxxyy with 18DAyyxx.
fn standard_partner(id: CanId) -> CanId? {
  match id {
    :standard(number) if 0x7E0 <= number <= 0x7E7 => CanId.standard(number + 8)
    :standard(number) if 0x7E8 <= number <= 0x7EF => CanId.standard(number - 8)
    :extended(number) if number / 0x1_0000 == 0x18DA => {
      target = number / 256 % 256
      source = number % 256
      if target == source { none } else { CanId.extended(0x18DA_0000 + source * 256 + target) }
    }
    else => none
  }
}

// The pairs to check: those that the user named, or the standard ones if there are none.
pub type Pairing { named: Map<CanId, CanId> }
  claim every id, partner in @named { partner != id and @named.get(partner) == id }

// With two partners, there would be no telling whose transfer a reply belongs to.
pub data TwoPartners { id: CanId }

pub fn Pairing.new(pairs: [Pair]) -> Pairing {
  require pairs.all(pair => pair.sender != pair.receiver)

  // Every pair that was named is checked, and no other identifier is.
  claim if succeeds {
    every pair in pairs { result.partner(pair.sender) == pair.receiver }
  }

  claim if succeeds and not pairs.is_empty() {
    every id: CanId {
      result.partner(id) is none or any pair in pairs { id == pair.sender or id == pair.receiver }
    }
  }

  var named = Map<CanId, CanId>()
  for pair in pairs {
    invariant every id, partner in named { partner != id and named.get(partner) == id }

    if named.get(pair.sender) == pair.receiver { continue }
    if named.has(pair.sender) { fail TwoPartners { id: pair.sender } }
    if named.has(pair.receiver) { fail TwoPartners { id: pair.receiver } }
    named[pair.sender] = pair.receiver
    named[pair.receiver] = pair.sender
  }

  Pairing { named }
}

pub fn Pairing.partner(self, id: CanId) -> CanId? {
  if @named.is_empty() { standard_partner(id) } else { @named.get(id) }
}

// No identifier is in two pairs, or paired with itself.
pub proof fn partners_are_mutual(pairing: Pairing, id: CanId) {
  claim if pairing.partner(id) is some(partner) { partner != id and pairing.partner(partner) == id }
}
