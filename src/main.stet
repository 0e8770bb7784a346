// The command line, and all of the program's input and output.

import cli
import io
import system
import ./address { Pair, Pairing }
import ./bench { Bench, Unusable }
import ./candump
import ./channel { Limits }
import ./report { Tally }

// Checks ISO-TP transfers over eight-byte CAN frames.
type Command =
  // check a bench log
  | check(log: cli.FileOrDash?, CheckOptions)

data CheckOptions {
  pairs: List<Pair>,  // two identifiers that talk, as in 760:768, in place of the standard pairs
  timeout: Timeout = 1s,  // how long either side may keep the other waiting
  tolerance: Tolerance = 0s,  // let a gap fall short by this much, as in 100us
}

type Timeout = Duration where it > 0s, "must be more than 0"
type Tolerance = Duration where it >= 0s, "can't be negative"

Command is cli.Cli
CheckOptions is cli.Cli { pairs as "-p --pair ID:ID" }

// The exit code of a run that couldn't do its job. `report.Verdict` has the others.
const trouble = 2

// Why the run couldn't do its job.
type Trouble { message: LogLine }

fn check_log(log: Path?, options: CheckOptions, write: fn([u8]) fails io.Error) -> Tally {
  pairing = Pairing(options.pairs) catch e {
    fail Trouble { message: system.unquoted_line("{e.id} is in more than one pair") }
  }

  limits = Limits { timeout: options.timeout.micros(), tolerance: options.tolerance.micros() }
  var bench = Bench(pairing, limits), tally = Tally(), line_number = 0
  io.reader_or_stdin(log).each_line(line => {
    line_number += 1
    entry = candump.parse(line) else return
    observation = bench.observe(line_number, entry) else return tally.add_other_frame()
    tally.add(observation)
    write(report.describe(observation))
  }) catch e {
    message = match e {
      candump.Problem(problem) => problem.message
      Unusable(problem) => problem.message
      io.Error(reason) => fail reason
    }

    fail Trouble { message: "line {line_number}: {message}" }
  }

  if tally.checked_frames == 0 {
    fail Trouble { message: "no frame in the log belongs to a pair; name the pairs with --pair" }
  }

  for observation in bench.finish() {
    tally.add(observation)
    write(report.describe(observation))
  }

  write(tally.summary())
  tally
}

fn main() -> u8 {
  command = cli.read<Command>("brakebench") catch e { return cli.report(e) }
  var exit_code: u8 = 0
  io.with_stdout(write => match command {
    :check(log, options) => exit_code = check_log(log?.path(), options, write).verdict().exit_code
  }) catch e {
    return match e {
      Trouble(reason) => io.report(trouble, "brakebench: {reason.message}")
      io.Error(reason) => io.report(trouble, "brakebench: {reason}")
    }
  }

  exit_code
}
