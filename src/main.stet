// Runs the command that was asked for, and turns its outcome into an exit code.

import cli
import io
import ./check_command { check_log }
import ./command_line { Command, report_usage }
import ./generate_command { generate_log }
import ./terms
import ./trouble { Trouble }

fn main() -> u8 {
  // A bench script goes by the exit code. It's the verdict on the log, or 2 if anything failed.
  claim cli.read called
  claim (result == 2 and cli.read never failed) == (io.with_stdout failed _)
  claim if result != 2 {
    check_log never failed and generate_log never failed and terms.read_file never failed
  }

  claim if result != 2 {
    after cli.read<Command>(_, _, _, _, _) returned :check(_, _) { check_log returned _ }
  }

  claim if result != 2 {
    after cli.read<Command>(_, _, _, _, _) returned :generate(_, _) { generate_log returned _ }
  }

  claim every check_log(_, _, _, _) returned tally {
    is_incomplete = tally.has_loss() or tally.has_silent_pair or tally.has_unchecked_terms
    result == 2 or result == if tally.has_fault() { 1 } else if is_incomplete { 3 } else { 0 }
  }

  command = cli.read<Command>("brakebench", prints_help: false) catch e { return report_usage(e) }
  var exit_code: u8 = 0
  io.with_stdout(write => match command {
    :check(log, options) => {
      tally = check_log(log?.path(), terms.read_file(options.terms.path()), options, write)
      exit_code = tally.verdict().exit_code
    }
    :generate(hex, options) => generate_log(hex, options, write)
  }) catch e {
    return match e {
      Trouble(reason) => io.report(trouble.exit_code, "brakebench: {reason.message}")
      io.Error(reason) => io.report(trouble.exit_code, "brakebench: {reason}")
    }
  }

  exit_code
}
