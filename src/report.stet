// Puts findings into words, and adds them up to a verdict.

import ./audit { Audit, Breach }
import ./bench { Observation }
import ./candump { format_bytes, format_time }
import ./finding { Fault, Finding, Progress, Side, Stamp, blame }
import ./address { Pair }

// A payload may have gigabytes, so it's turned into hex this many bytes at a time.
const bytes_per_write = 4096

// Writes one line for each finding.
pub inline fn print<E>(observation: Observation, write: fn([u8]) fails E) {
  for found in observation.findings {
    write("{describe_place(observation)} {describe_finding(found, observation.route.pair)}")
    if found is :delivered(_, payload) {
      for part in payload.chunks(bytes_per_write) { write(format_bytes(part)) }
    }

    write("\n")
  }
}

pub inline fn print_breaches<E>(
  observation: Observation,
  breaches: [Breach],
  write: fn([u8]) fails E,
) {
  for breach in breaches {
    culprit = describe_culprit(breach.side, observation.route.pair)
    write("{describe_place(observation)} {culprit}: broke its term {describe_breach(breach)}\n")
  }
}

pub fn print_silent_pairs<E>(pairs: [Pair], write: fn([u8]) fails E) {
  for pair in pairs { write("pair {pair} not checked: no frames\n") }
}

// Writes one line for each identifier that has terms, and each bus that it was checked on.
pub fn print_scores<E>(audit: Audit, write: fn([u8]) fails E) {
  for id, _ in audit.terms {
    buses = audit.scores.get(id) else {
      write("terms not checked for {id}: no frames\n")
      continue
    }

    for bus, scores in buses {
      counts = scores.map(score => "{score.term.name} {score.broken} of {score.judged}")
      write("terms broken by {id} on {bus}: {counts.join(", ")}\n")
    }
  }
}

fn describe_place(observation: Observation) -> Text {
  place = if observation.at is some(at) { describe_stamp(at) } else { "end of log" }
  "{place} {observation.route.bus} {observation.route.pair}"
}

fn describe_culprit(side: Side, pair: Pair) -> Text {
  id = match side {
    :sender => pair.sender
    :receiver => pair.receiver
  }

  "FAULT by {side.name} {id}"
}

pub fn describe_breach(breach: Breach) -> Text {
  shown = match breach.evidence {
    :time(micros) => "{micros * 1us}"
    :number(number) => "{number}"
    :bytes(data) => format_bytes(data)
  }

  "{breach.term.written} with {shown}"
}

fn describe_stamp(at: Stamp) -> Text { "line {at.line} ({format_time(at.time)})" }

fn describe_finding(found: Finding, pair: Pair) -> Text {
  match found {
    :delivered(first_line, payload) => {
      "delivered {payload.size.with_noun("byte", "bytes")} from line {first_line}: "
    }
    :fault(fault) => "{describe_culprit(blame(fault), pair)}: {describe_fault(fault)}"
    :abandoned(progress) => "abandoned {describe_progress(progress)}"
    :refused(progress) => "refused {describe_progress(progress)}"
    :cut_off(progress) => "cut off {describe_progress(progress)}"
    :missed_start => "missed the start of a message, which began before the log did"
  }
}

fn describe_progress(progress: Progress) -> Text {
  "the message from line {progress.first_line} after {progress.received} of {progress.length} bytes"
}

fn describe_fault(fault: Fault) -> Text {
  match fault {
    :malformed(defect) => "sent {defect.description}"
    :misfit(:wrong_number(expected, found)) => "sent piece {found} when piece {expected} was due"
    :misfit(:short(needed)) => "sent a piece without the {needed.with_noun("byte", "bytes")} due"
    :interrupted => "began a new message before finishing the last"
    :stray_piece => "sent a piece with no message under way"
    :no_permission(number) => "sent piece {number} without waiting for the receiver's permission"
    :too_soon(number, elapsed, gap) => {
      "sent piece {number} after {elapsed * 1us}, but the minimum gap is {gap * 1us}"
    }
    :no_piece(since) => "sent no piece in time after {describe_stamp(since)}"
    :no_reply(since) => "sent no reply in time after {describe_stamp(since)}"
    :stray_reply => "replied with no message under way"
    :reply_in_block => "replied in the middle of a block"
    :reserved_gap(code) =>
      "asked for the reserved gap {format_bytes([code])}, which counts as 127ms"
    :late_refusal => "refused a message after taking some of its pieces"
  }
}

pub table Verdict | exit_code: u8 {
  clean           | 0
  faulty          | 1
  incomplete      | 3  // Nobody is at fault, but a message was lost or something went unchecked.
}

pub type Tally {
  pub readonly checked_frames: Size = 0,
  other_frames: Size = 0,
  delivered: Size = 0,
  undelivered: Size = 0,
  sender_faults: Size = 0,
  receiver_faults: Size = 0,
  pub readonly has_silent_pair: Bool = false,
  pub readonly has_unchecked_terms: Bool = false,
}

pub spec fn has_fault(findings: [Finding]) -> Bool {
  opaque
  any found in findings { found is :fault(_) }
}

// Whether some message wasn't delivered.
pub spec fn has_loss(findings: [Finding]) -> Bool {
  opaque
  any found in findings { found is not (:fault(_) | :delivered(_, _)) }
}

pub spec fn Tally.has_fault(self) -> Bool { @sender_faults + @receiver_faults > 0 }
pub spec fn Tally.has_loss(self) -> Bool { @undelivered > 0 }

spec fn faults_by(side: Side, findings: [Finding]) -> Int {
  findings.count(found => found is :fault(fault) and blame(fault) == side)
}

pub fn Tally.new() -> Tally { Tally {} }

pub fn Tally.add_other_frame(edit self) { @other_frames += 1 }

pub inline fn Tally.add(edit self, observation: Observation) {
  spec findings = observation.findings
  claim @has_fault() == ((old self).has_fault() or has_fault(findings))
  claim @has_loss() == ((old self).has_loss() or has_loss(findings))
  claim @checked_frames == old @checked_frames + if observation.at is none { 0 } else { 1 }
  claim @sender_faults == old @sender_faults + faults_by(:sender, findings)
  claim @receiver_faults == old @receiver_faults + faults_by(:receiver, findings)

  if observation.at is not none { @checked_frames += 1 }
  for found in observation.findings {
    match found {
      :delivered(_, _) => @delivered += 1
      :abandoned(_) | :refused(_) | :cut_off(_) | :missed_start => @undelivered += 1
      :fault(fault) => match blame(fault) {
        :sender => @sender_faults += 1
        :receiver => @receiver_faults += 1
      }
    }
  }
}

pub fn Tally.add_silent_pairs(edit self, pairs: [Pair]) { @has_silent_pair = not pairs.is_empty() }

pub fn Tally.add_audit(edit self, audit: Audit) {
  @sender_faults += audit.sender_faults
  @receiver_faults += audit.receiver_faults
  @has_unchecked_terms = audit.has_unchecked_terms()
}

pub fn Tally.verdict(self) -> Verdict {
  if @sender_faults > 0 or @receiver_faults > 0 { return :faulty }
  if @undelivered > 0 or @has_silent_pair or @has_unchecked_terms { :incomplete } else { :clean }
}

pub fn Tally.summary(self) -> Text {
  """
    messages: {@delivered} delivered, {@undelivered} not delivered
    faults: {@sender_faults} by senders, {@receiver_faults} by receivers
    frames: {@checked_frames} checked, {@other_frames} of other identifiers

    """
}
