// The `generate` command, from its options to the log that it prints.

import cli
import codec
import io
import system
import ./address { CanId, Pairing }
import ./audit { Audit, frames_showed_breach }
import ./bench { Bench }
import ./candump { Entry }
import ./channel { Limits }
import ./command_line { GenerateOptions }
import ./frame { Data, Micros, max_length, standard_timeout }
import ./generator { Generator, Payload }
import ./report
import ./syntax
import ./terms { Terms }
import ./trouble { Trouble }

pub fn generate_log(hex: [Text], options: GenerateOptions, write: fn([u8]) fails io.Error) {
  // Under terms, no frame is printed until all of them have been judged.
  claim before candump.format(_, _, _, _) {
    options.terms.path() is none or Request.rehearse returned _
  }

  padding = parse_padding(options.padding)
  listed = terms.read_file(options.terms.path())
  request = Request { payload: read_payload(hex, options.file), terms: listed, padding, options }
  if options.terms.path() is not none { request.rehearse() }
  request.each_frame((time, id, data) => write(candump.format(time, options.bus, id, data)))
}

fn read_payload(hex: [Text], file: cli.FileOrDash?) -> Payload {
  if hex.is_empty() == (file is none) {
    fail Trouble { message: "give the payload either in hex or with --file" }
  }

  var bytes = if file is some(source) {
    io.reader_or_stdin(source.path()).read_all(max_length)
  } else {
    []
  }

  for word in hex.join(" ").words() {
    bytes += codec.from_hex(word) else fail Trouble { message: "{word} isn't whole bytes in hex" }
  }

  Payload.of(bytes) else fail Trouble { message: "a payload has 1 to {max_length} bytes" }
}

fn parse_padding(text: Str) -> u8? {
  if text == "none" { return none }
  syntax.parse_byte(text) else fail Trouble { message: "--padding must be two hex digits, or none" }
}

// All that decides which frames are generated.
data Request { payload: Payload, terms: Terms, padding: u8?, options: GenerateOptions }

fn Request.each_frame<E>(self, visit: fn(Micros, CanId, Data) fails E) {
  pair = @options.pair
  sender_padding = terms.padding_of(@terms, pair.sender) else @padding
  receiver_padding = terms.padding_of(@terms, pair.receiver) else @padding
  (start, frame_time) = (@options.start.micros(), @options.frame_time.micros())
  for timed in Generator(@payload, @options.profile, start, frame_time, @options.tick.micros()) {
    if timed.frame is :reply(_) {
      visit(timed.time, pair.receiver, timed.frame.encode(receiver_padding))
    } else {
      visit(timed.time, pair.sender, timed.frame.encode(sender_padding))
    }
  }
}

// Judges the frames as `check` would, and fails if one breaks a term.
fn Request.rehearse(self) {
  claim succeeds == not frames_showed_breach()

  pairing = Pairing([@options.pair]) catch _ { panic("one pair can't overlap") }
  var bench = Bench(pairing, Limits { timeout: standard_timeout, tolerance: 0 })
  var audit = Audit(@terms, tolerance: 0), line_number = 0
  @each_frame((time, id, data) => {
    line_number += 1
    entry = Entry { time, bus: @options.bus, id, content: :classic(data) }
    seen = bench.observe(line_number, entry) catch _ { panic("generated frames can be checked") }
    observation = seen else panic("generated frames belong to their pair")
    if audit.judge(entry, observation.conduct).first() is some(breach) {
      message = "{id} would break its term {report.describe_breach(breach)}"
      fail Trouble { message: system.unquoted_line(message) }
    }
  })
}
