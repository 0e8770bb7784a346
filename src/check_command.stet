// The `check` command, from its options to the report that it prints.

import io
import system
import ./address { Pair, Pairing }
import ./audit { Audit, frames_showed_breach }
import ./bench { Bench, Observation, Unusable }
import ./candump
import ./channel { Limits }
import ./command_line { CheckOptions }
import ./report { Tally, has_fault, has_loss }
import ./syntax
import ./terms { Terms }
import ./trouble { Trouble }

pub fn check_log(
  log: Path?,
  listed: Terms,
  options: CheckOptions,
  write: fn([u8]) fails io.Error,
) -> Tally {
  // There's only a verdict if all of the log was read and understood, and some of it was checked.
  claim if succeeds {
    io.Reader.each_line returned _
      and candump.parse never failed
      and Bench.observe never failed
      and Bench.observe returned some(_)
  }

  // No frame goes unchecked, and what it shows is printed.
  claim if succeeds {
    after candump.parse(_) returned some(entry) { Bench.observe(entry: entry) called }
  }

  claim if succeeds {
    after Bench.observe(_, _, _) returned some(seen) { report.print(observation: seen) returned _ }
  }

  // Each of those frames is held to the terms.
  claim if succeeds {
    after Bench.observe(_, _, entry) returned some(seen) {
      Audit.judge(entry: entry, conduct: seen.conduct) returned _
    }
  }

  // No fault, breach or loss is left out of the verdict, and none is made up.
  claim if succeeds {
    any Bench.finish(_) returned closing { adds_up(result, frames_showed_breach(), closing) }
  }

  claim if succeeds {
    any report.print_scores(scored, _) returned _ {
      result.has_unchecked_terms == any id, _ in scored.terms { not scored.scores.has(id) }
    }
  }

  claim if succeeds {
    result.has_silent_pair == any pair in options.pairs { not frames_came_from(pair) }
  }

  // A log only passes if every pair that was named had a frame.
  claim if succeeds and result.verdict() is :clean {
    every pair in options.pairs { frames_came_from(pair) }
  }

  limits = limits_of(options)
  var bench = Bench(pairing_of(options), limits), audit = Audit(listed, limits.tolerance)
  var tally = check_lines(log, edit bench, edit audit, write)
  if tally.checked_frames == 0 {
    fail Trouble { message: "no frame in the log belongs to a pair; name the pairs with --pair" }
  }

  silent_pairs = bench.silent_pairs(options.pairs)
  closing = bench.finish()
  for index, observation in closing {
    invariant adds_up(tally, false, closing[..index])

    tally.add(observation)
    report.print(observation, write)
  }

  tally.add_silent_pairs(silent_pairs)
  tally.add_audit(audit)
  write(tally.summary())
  report.print_silent_pairs(silent_pairs, write)
  report.print_scores(audit, write)
  tally
}

fn limits_of(options: CheckOptions) -> Limits {
  Limits {
    timeout: options.timeout.duration.micros(),
    tolerance: options.tolerance.duration.micros(),
    gap_within_blocks: options.gap_within_blocks,
  }
}

fn pairing_of(options: CheckOptions) -> Pairing {
  Pairing(options.pairs) catch e {
    fail Trouble { message: system.unquoted_line("{e.id} is in more than one pair") }
  }
}

// Prints what each of the log's frames shows, and adds that up.
fn check_lines(
  log: Path?,
  edit bench: Bench,
  edit audit: Audit,
  write: fn([u8]) fails io.Error,
) -> Tally {
  proved require not audit.has_breach() and every pair: Pair { not bench.has_heard(pair) }
  claim if succeeds { result.has_fault() == frames_showed_fault() }
  claim if succeeds { result.has_loss() == frames_showed_loss() }
  claim if succeeds { audit.has_breach() == frames_showed_breach() }
  claim if succeeds { knows_who_was_heard(bench) }

  var tally = Tally(), line_number = 0
  io.reader_or_stdin(log).each_line(line => {
    line_number += 1
    entry = candump.parse(line) else return
    observation = bench.observe(line_number, entry) else return tally.add_other_frame()
    tally.add(observation)
    report.print(observation, write)
    report.print_breaches(observation, audit.judge(entry, observation.conduct), write)
  }) catch e {
    message = match e {
      syntax.Problem(problem) => problem.message
      candump.Problem(problem) => problem.message
      Unusable(problem) => problem.message
      io.Error(reason) => fail reason
    }

    fail Trouble { message: "line {line_number}: {message}" }
  }

  tally
}

// What the claims above ask about the calls that have been made so far.

spec fn frames_showed_fault() -> Bool {
  any Bench.observe(_, _, _) returned some(seen) { has_fault(seen.findings) }
}

spec fn frames_showed_loss() -> Bool {
  any Bench.observe(_, _, _) returned some(seen) { has_loss(seen.findings) }
}

spec fn frames_came_from(pair: Pair) -> Bool {
  any Bench.observe(_, _, _) returned some(seen) { seen.route.joins(pair) }
}

// The prover only carries this through the log's lines if it has a name.
spec fn knows_who_was_heard(bench: Bench) -> Bool {
  every pair: Pair { bench.has_heard(pair) == frames_came_from(pair) }
}

// Whether the tally knows of a fault, and of a loss, just if the frames so far or these showed one.
spec fn adds_up(tally: Tally, has_breach: Bool, closing: [Observation]) -> Bool {
  tally.has_fault()
      == (has_breach or frames_showed_fault() or any seen in closing { has_fault(seen.findings) })
    and tally.has_loss()
      == (frames_showed_loss() or any seen in closing { has_loss(seen.findings) })
}
