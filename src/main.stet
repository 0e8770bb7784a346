// The command line, and all of the program's input and output.

import cli
import io
import system
import ./address { Pair, Pairing }
import ./audit { Audit, frames_showed_breach }
import ./bench { Bench, Observation, Unusable }
import ./candump
import ./channel { Limits }
import ./command_line { CheckOptions, Command, GenerateOptions, report_usage }
import ./generate_command { generate_log }
import ./report { Tally, has_fault, has_loss }
import ./syntax
import ./terms { Terms }
import ./trouble { Trouble }

spec fn frames_showed_fault() -> Bool {
  any Bench.observe(_, _, _) returned some(seen) { has_fault(seen.findings) }
}

spec fn frames_showed_loss() -> Bool {
  any Bench.observe(_, _, _) returned some(seen) { has_loss(seen.findings) }
}

spec fn frames_came_from(pair: Pair) -> Bool {
  any Bench.observe(_, _, _) returned some(seen) { seen.route.joins(pair) }
}

// The prover only carries this through the log's lines if it has a name.
spec fn knows_who_was_heard(bench: Bench) -> Bool {
  every pair: Pair { bench.has_heard(pair) == frames_came_from(pair) }
}

// Whether the tally knows of a fault, and of a loss, just if the frames so far or these showed one.
spec fn adds_up(tally: Tally, has_breach: Bool, closing: [Observation]) -> Bool {
  tally.has_fault()
      == (has_breach or frames_showed_fault() or any seen in closing { has_fault(seen.findings) })
    and tally.has_loss()
      == (frames_showed_loss() or any seen in closing { has_loss(seen.findings) })
}

fn check_log(
  log: Path?,
  listed: Terms,
  options: CheckOptions,
  write: fn([u8]) fails io.Error,
) -> Tally {
  // There's only a verdict if all of the log was read and understood, and some of it was checked.
  claim if succeeds {
    io.Reader.each_line returned _
      and candump.parse never failed
      and Bench.observe never failed
      and Bench.observe returned some(_)
  }

  // No frame goes unchecked, and what it shows is printed.
  claim if succeeds {
    after candump.parse(_) returned some(entry) { Bench.observe(entry: entry) called }
  }

  claim if succeeds {
    after Bench.observe(_, _, _) returned some(seen) { report.print(observation: seen) returned _ }
  }

  // Each of those frames is held to the terms.
  claim if succeeds {
    after Bench.observe(_, _, entry) returned some(seen) {
      Audit.judge(entry: entry, conduct: seen.conduct) returned _
    }
  }

  // No fault, breach or loss is left out of the verdict, and none is made up.
  claim if succeeds {
    any Bench.finish(_) returned closing { adds_up(result, frames_showed_breach(), closing) }
  }

  claim if succeeds {
    any report.print_scores(scored, _) returned _ {
      result.has_unchecked_terms == any id, _ in scored.terms { not scored.scores.has(id) }
    }
  }

  claim if succeeds {
    result.has_silent_pair == any pair in options.pairs { not frames_came_from(pair) }
  }

  // A log only passes if every pair that was named had a frame.
  claim if succeeds and result.verdict() is :clean {
    every pair in options.pairs { frames_came_from(pair) }
  }

  pairing = Pairing(options.pairs) catch e {
    fail Trouble { message: system.unquoted_line("{e.id} is in more than one pair") }
  }

  limits = Limits {
    timeout: options.timeout.duration.micros(),
    tolerance: options.tolerance.duration.micros(),
    gap_within_blocks: options.gap_within_blocks,
  }

  var bench = Bench(pairing, limits), audit = Audit(listed, limits.tolerance)
  var tally = Tally(), line_number = 0
  io.reader_or_stdin(log).each_line(line => {
    line_number += 1
    entry = candump.parse(line) else return
    observation = bench.observe(line_number, entry) else return tally.add_other_frame()
    tally.add(observation)
    report.print(observation, write)
    report.print_breaches(observation, audit.judge(entry, observation.conduct), write)
  }) catch e {
    message = match e {
      syntax.Problem(problem) => problem.message
      candump.Problem(problem) => problem.message
      Unusable(problem) => problem.message
      io.Error(reason) => fail reason
    }

    fail Trouble { message: "line {line_number}: {message}" }
  }

  if tally.checked_frames == 0 {
    fail Trouble { message: "no frame in the log belongs to a pair; name the pairs with --pair" }
  }

  prove tally.has_fault() == frames_showed_fault()
  prove tally.has_loss() == frames_showed_loss()
  prove audit.has_breach() == frames_showed_breach()
  prove knows_who_was_heard(bench)
  silent_pairs = bench.silent_pairs(options.pairs)
  closing = bench.finish()
  for index, observation in closing {
    invariant adds_up(tally, false, closing[..index])

    tally.add(observation)
    report.print(observation, write)
  }

  tally.add_silent_pairs(silent_pairs)
  tally.add_audit(audit)
  write(tally.summary())
  report.print_silent_pairs(silent_pairs, write)
  report.print_scores(audit, write)
  tally
}

fn main() -> u8 {
  // A bench script goes by the exit code. It's the verdict on the log, or 2 if anything failed.
  claim cli.read called
  claim (result == 2 and cli.read never failed) == (io.with_stdout failed _)
  claim if result != 2 {
    check_log never failed and generate_log never failed and terms.read_file never failed
  }

  claim if result != 2 {
    after cli.read<Command>(_, _, _, _, _) returned :check(_, _) { check_log returned _ }
  }

  claim if result != 2 {
    after cli.read<Command>(_, _, _, _, _) returned :generate(_, _) { generate_log returned _ }
  }

  claim every check_log(_, _, _, _) returned tally {
    is_incomplete = tally.has_loss() or tally.has_silent_pair or tally.has_unchecked_terms
    result == 2 or result == if tally.has_fault() { 1 } else if is_incomplete { 3 } else { 0 }
  }

  command = cli.read<Command>("brakebench", prints_help: false) catch e { return report_usage(e) }
  var exit_code: u8 = 0
  io.with_stdout(write => match command {
    :check(log, options) => {
      tally = check_log(log?.path(), terms.read_file(options.terms.path()), options, write)
      exit_code = tally.verdict().exit_code
    }
    :generate(hex, options) => generate_log(hex, options, write)
  }) catch e {
    return match e {
      Trouble(reason) => io.report(trouble.exit_code, "brakebench: {reason.message}")
      io.Error(reason) => io.report(trouble.exit_code, "brakebench: {reason}")
    }
  }

  exit_code
}
