// How a receiver answers, written as in 8:5ms,wait:100ms,2:500us.

import ./frame { Grant, Micros, listed_gap, longest_gap, standard_timeout }

// How long a receiver that has asked the sender to wait takes to reply again.
pub type Hold = Int where 0 <= it <= standard_timeout

pub type ValidGrant = Grant where not it.has_reserved_gap()
pub type Answer = grant(ValidGrant) | wait(Hold)

// The receiver gives the opening answers in order, and then repeats the last. That one is a grant,
// so every message gets through.
pub data Profile { opening: List<Answer>, last: ValidGrant }

pub fn Profile.answer(self, index: Size) -> Answer { @opening.get(index) else :grant(@last) }

pub Profile is FromText {
  misfit = "must be answers such as 8:5ms,wait:100ms,2:500us that don't end with a wait. "
    + "A block size is 0 to 255, a gap 0ms to 127ms or 100us to 900us in hundreds, a wait up to 1000ms"

  fn read(text: Str) -> Profile? {
    var opening = List<Answer>()
    for word in text.split(',') { opening.push(try parse_answer(word)) }
    :grant(last) = try opening.pop() else return none
    Profile { opening, last }
  }
}

pub Profile is Shown {
  fn text(self) -> Text {
    (@opening + [Answer.grant(@last)]).map(format_answer).join(",")
  }
}

fn parse_answer(word: Str) -> Answer? {
  (left, right) = word.cut(':')
  micros = try parse_micros(try right)
  if left == "wait" { return Answer.wait(try Hold.of(micros)) }

  block_size = try u8.of(try left.parse_digits(10))
  Answer.grant(Grant { block_size, gap_code: try gap_code_for(micros) })
}

fn format_answer(answer: Answer) -> Text {
  match answer {
    :grant(grant) => "{grant.block_size}:{format_micros(grant.gap())}"
    :wait(hold) => "wait:{format_micros(hold)}"
  }
}

fn parse_micros(word: Str) -> Micros? {
  if word.strip_suffix("us") is some(digits) { return try digits.parse_digits(10) }
  millis = try (try word.strip_suffix("ms")).parse_digits(10)
  try millis.checked_mul(1000)
}

fn format_micros(micros: Micros) -> Text {
  if micros % 1000 == 0 { "{micros / 1000}ms" } else { "{micros}us" }
}

// A gap that a reply can't express is refused, and never rounded.
fn gap_code_for(gap: Micros) -> u8? {
  claim every code: u8 { (result == code) == (listed_gap(code) == gap) }

  if gap % 1000 == 0 and gap <= longest_gap { return u8(gap / 1000) }
  if gap % 100 == 0 and gap <= 900 { return u8(0xF0 + gap / 100) }
  none
}
