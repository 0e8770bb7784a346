// What a car maker asks of each unit beyond ISO-TP, written as in 768 delay=25ms block=4..16.

import io
import time
import ./address { CanId }
import ./frame { Micros }
import ./short_time { has_only_short_units }
import ./syntax
import ./trouble { Trouble }

// It includes both ends.
pub data Range { low: Int, high: Int } where low <= high

pub fn Range.has(self, value: Int) -> Bool { @low <= value <= @high }

pub type Count = Int where 0 <= it
pub type Rule = delay(Micros) | waits(Count) | block(Range) | gap(Range) | padding(u8)

pub data Term { name: Text, rule: Rule, written: Text }

// Each identifier's terms. Both are in the file's order.
pub type Terms = Map<CanId, List<Term>>

pub fn padding_of(terms: Terms, id: CanId) -> u8? {
  for term in try terms.get(id) {
    if term.rule is :padding(byte) { return byte }
  }

  none
}

pub table Problem | message: LogLine {
  layout          | "expected an identifier and its terms, as in 768 delay=25ms padding=AA"
  repeated_id     | "an earlier line has the same identifier"
  unknown_term    | "the terms are delay, waits, block, gap and padding"
  repeated_term   | "a term is given twice"
  bad_time        | "delay and gap take times, as in delay=25ms or gap=500us..10ms"
  long_unit       | "a time must be in us, ms or s, as in 25ms or 90s"
  bad_number      | "waits and block take whole numbers, as in waits=2 or block=4..16"
  bad_byte        | "padding takes two hex digits, as in padding=AA"
  backward_range  | "a range must begin with its lower end"
}

// There are no terms if there is no file, but a file has to have some.
pub fn read_file(path: Path?) -> Terms {
  var listed = Terms(), line_number = 0
  io.reader(path else return listed).each_line(line => {
    line_number += 1
    add_line(edit listed, line)
  }) catch e {
    message = match e {
      syntax.Problem(problem) => problem.message
      Problem(problem) => problem.message
      io.Error(reason) => fail reason
    }

    fail Trouble { message: "line {line_number} of the terms file: {message}" }
  }

  if listed.is_empty() { fail Trouble { message: "the terms file has no terms" } }
  listed
}

pub fn add_line(edit terms: Terms, line: [u8]) {
  words = line.words().list()
  if words.is_empty() or syntax.is_comment(line, words[0]) { return }

  id = syntax.parse_id(words[0])
  if words.size == 1 { fail Problem.layout }
  if terms.has(id) { fail Problem.repeated_id }

  var listed = List<Term>()
  for word in words[1..] {
    term = parse_term(word.utf8() else fail Problem.layout)
    if listed.any(earlier => earlier.name == term.name) { fail Problem.repeated_term }
    listed.push(term)
  }

  terms[id] = listed
}

fn parse_term(written: Str) -> Term {
  (name, some(value)) = written.cut('=') else fail Problem.layout
  rule: Rule = match name {
    "delay" => :delay(parse_time(value))
    "waits" => :waits(parse_number(value))
    "block" => :block(parse_range(value, parse_number))
    "gap" => :gap(parse_range(value, parse_time))
    "padding" => :padding(syntax.parse_byte(value) else fail Problem.bad_byte)
    else => fail Problem.unknown_term
  }

  Term { name, rule, written }
}

fn parse_range(text: Str, parse_end: fn(Str) -> Int fails Problem) -> Range {
  (first, second) = text.cut_text("..")
  (low, high) = (parse_end(first), parse_end(second else first))
  if low > high { fail Problem.backward_range }
  Range { low, high }
}

// It has to begin with a digit, or the slip 100us...5ms would end at half a millisecond.
fn parse_time(text: Str) -> Micros {
  if text.bytes is not ['0'..='9', ..] { fail Problem.bad_time }
  duration = time.parse_duration(text) else fail Problem.bad_time
  if not has_only_short_units(text) { fail Problem.long_unit }
  duration.micros()
}

fn parse_number(text: Str) -> Int { text.parse_digits(10) else fail Problem.bad_number }
