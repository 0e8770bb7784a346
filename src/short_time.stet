// Times that a log is judged by. None may have a unit longer than seconds, since 25m is far more
// likely to be 25ms with a letter lost.

import cli
import time

// P and T are the marks in ISO 8601's form, as in PT1.5S.
const between_units = ascii_set_where(c => not c.is_letter() or c is 'P' | 'T')

// This asks std how long each unit is, so it knows every spelling.
pub fn has_only_short_units(text: Str) -> Bool {
  text.split_in(between_units).all(unit => {
    unit.is_empty() or (time.parse_duration("1{unit.lower_ascii()}") is some(one) and one <= 1s)
  })
}

// An option's value. Its units are gone by the time that a `where` could look at a Duration.
pub data ShortTime { duration: Duration }

data AnyTime { duration: Duration }
AnyTime is cli.Cli

pub ShortTime is FromText {
  misfit = "must be a time in us, ms or s, as in 150ms or 90s"

  // Apart from its units, it's read just as any other option's time is.
  fn read(text: Str) -> ShortTime? {
    if not has_only_short_units(text) { return none }
    parsed = cli.parse<AnyTime>("brakebench", ["--duration={text}"]) catch _ { return none }
    ShortTime { duration: parsed.duration }
  }
}

pub ShortTime is Shown {
  fn text(self) -> Text { "{@duration}" }
}
