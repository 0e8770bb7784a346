// The commands and their options. The comments on those are also the text of --help.

import cli
import ./address { Pair }
import ./candump { BusName }
import ./frame { standard_timeout }
import ./generator { FrameTime, Tick }
import ./profile { Profile }
import ./short_time { ShortTime }

// Checks and generates ISO-TP transfers over eight-byte CAN frames.
pub type Command =
  // check a bench log
  | check(log: cli.FileOrDash?, CheckOptions)
  // print a correct log for a payload
  | generate(hex: List<Text>, GenerateOptions)

pub data CheckOptions {
  pairs: List<Pair>,  // two identifiers that talk, as in 760:768, in place of the standard pairs
  // how long either side may keep the other waiting
  timeout: Timeout = ShortTime { duration: standard_timeout * 1us },
  // let a gap or a retry be this early, or a delay this late, as in 100us
  tolerance: Tolerance = ShortTime { duration: 0s },
  gap_within_blocks: Bool,  // let the first piece of each block come with no gap
  terms: TermsFile,         // hold each identifier to its terms in this file
}

type Timeout = ShortTime where it.duration > 0s, "must be more than 0"
type Tolerance = ShortTime where it.duration >= 0s, "can't be negative"

pub data GenerateOptions {
  pair: Pair,  // the sender's identifier and the receiver's, as in 760:768
  // the receiver's answers, of which the last repeats, as in 8:5ms,wait:100ms,2:500us
  profile: Profile,
  file: cli.FileOrDash?,  // take the payload's raw bytes from this file, in place of HEX
  padding: Text = "CC",  // the byte that fills a frame, in hex, or none
  bus: BusName = "can0",  // the name of the bus
  start: Start = 0s,  // the time of the first frame
  frame_time: FrameDuration = 500us,  // how long a frame takes on the bus
  tick: TickDuration = 1us,  // put each frame off to a multiple of this, a replay rig's tick
  terms: TermsFile,  // pad as this file's terms say, and print nothing if one would be broken
}

type Start = Duration where it >= 0s, "can't be negative"

type FrameDuration = Duration
  where FrameTime.of(it.micros()) is not none, "must be from 1us to 873ms"

type TickDuration = Duration
  where Tick.of(it.micros()) is not none,
    "must be from 1us to 100ms, and go into 1s a whole number of times"

pub Command is cli.Cli

pub CheckOptions is cli.Cli {
  pairs as "-p --pair ID:ID",
  timeout as "--timeout TIME",
  tolerance as "--tolerance TIME",
  terms as "--terms FILE"
}

pub GenerateOptions is cli.Cli {
  pair as "-p --pair ID:ID",
  profile as "--profile ANSWERS",
  file as "-f --file FILE",
  padding as "--padding BYTE",
  bus as "--bus NAME",
  terms as "--terms FILE"
}

// The optional file that --terms names. std/cli keeps only the last of a repeated option unless
// it's a List, so this is one, in order to refuse a second. Only the two functions below need know
// that.
pub type TermsFile = List<cli.File> where it.size <= 1, "can only be given once"

pub fn TermsFile.path(self) -> Path? {
  claim (result is none) == @is_empty()

  @first()?.path()
}

// std/cli's help says of every List that it can be repeated, which isn't true of a TermsFile.
pub fn report_usage(e: cli.Error) -> u8 {
  if e.reason is not :help { return cli.report(e) }
  for line in e.help {
    text = "{line}"
    Console.print(
      if text.contains("--terms") { text.trim_suffix(" (can be repeated)") } else { text }
    )
  }

  0
}
