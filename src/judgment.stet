// What the checker has to find, as its claims state it: the agreement, and the excuses that
// NOTES.md gives. None of this is compiled, and it uses none of the code that it judges.
// It does call `decode`, which has claims of its own.
part compliance, fairness, gap_within_blocks, history, recovery

import ./agreement {
  allows, announced, bytes_missing, carried, due_number, has_room, has_timed_out, is_overdue,
  is_too_soon, last_piece_time, latest_gap, latest_grant, piece_count, pieces_since_grant,
  waits_in_a_row,
}
import ./channel { Limits }
import ./conduct { Evidence, Ruling }
import ./finding { Fault, Finding, Progress, Side, Stamp, blame }
import ./frame { Data, Defect, Frame, TimedFrame, decode, listed_gap, required_gap }
import ./terms { Rule }

// What someone who watches one direction of a pair has to remember. The Bools are all false while a
// message is open.
pub spec data Watch {
  scene: Scene = :unseen,
  excuses_piece: Bool = true,  // A piece with no message under way would be nobody's fault.
  excuses_reply: Bool = true,  // Nor would a reply.
  // The latest message was abandoned, or none has begun, so a grant would excuse a piece again.
  may_resume: Bool = true,
  // Since when a reply that the sender didn't wait for has been owed.
  unanswered: Int? = none,
}

// It's `unseen` for as long as a piece or a reply would show that the log missed a message's start.
pub spec type Scene = unseen | idle | open(Message)

pub spec data Message {
  first_line: Int,
  last_step: Stamp,
  frames: List<TimedFrame>,
  is_out_of_step: Bool,
  has_run_ahead: Bool,
  was_hurried: Bool,
} where not frames.is_empty()

spec fn Message.has_reached(self, progress: Progress) -> Bool {
  progress.first_line == @first_line
    and progress.received == carried(@frames).size
    and progress.length == announced(@frames)
}

spec fn Message.fits(self, number: Int, bytes: [u8]) -> Bool {
  number == due_number(@frames) and bytes.size >= min(7, bytes_missing(@frames))
}

spec fn Message.heeds_replies(self) -> Bool { not has_room(@frames) or @is_out_of_step }

spec fn Message.may_be_refused(self) -> Bool { piece_count(@frames) == 0 or @is_out_of_step }

spec fn Message.is_abandoned_by(self, frame: Frame) -> Bool {
  match frame {
    :single(_) | :first(_, _) => true
    :piece(number, bytes) => not @fits(number, bytes)
    :reply(reply) => reply is :overflow and @heeds_replies() and not @may_be_refused()
  }
}

spec fn Message.is_refused_by(self, frame: Frame) -> Bool {
  frame is :reply(:overflow) and @heeds_replies() and @may_be_refused()
}

spec fn Message.is_ended_by(self, frame: Frame) -> Bool {
  @is_abandoned_by(frame)
    or @is_refused_by(frame)
    or (frame is :piece(_, _) and bytes_missing(@frames) <= 7)
}

// Whether the frame is a piece that has no permission.
spec fn Message.is_outrun_by(self, frame: Frame) -> Bool {
  frame is :piece(_, _) and not has_room(@frames)
}

spec fn Message.may_owe_reply(self) -> Bool {
  not has_room(@frames)
    or (@has_run_ahead and latest_grant(@frames) is some(grant) and grant.block_size > 0)
}

spec fn Watch.expects_old_reply(self, now: Int, timeout: Int) -> Bool {
  @unanswered is some(since) and now <= since + timeout
}

// The frames of the message under way, if there is one.
spec fn Watch.frames(self) -> [TimedFrame] {
  if @scene is :open(message) { message.frames } else { [] }
}

// Nothing that has gone before lets either side off.
spec fn Watch.excuses_nobody(self) -> Bool {
  @unanswered is none and not (@excuses_piece or @excuses_reply or @may_resume) and match @scene {
    :idle => true
    :open(message) => not (message.is_out_of_step or message.has_run_ahead or message.was_hurried)
    :unseen => false
  }
}

spec fn has_turn(side: Side, frames: [TimedFrame]) -> Bool { (side is :sender) == has_room(frames) }

spec fn is_from(side: Side, data: Data) -> Bool {
  (side is :receiver) == (data is [0x30..=0x3F, ..])
}

spec fn is_allowed(frames: [TimedFrame], at: Stamp, data: Data, limits: Limits) -> Bool {
  frame = decode(data) catch _ { return false }
  allows(frames, TimedFrame { time: at.time, frame }, limits)
}

spec fn is_piece(data: Data) -> Bool { data is [0x20..=0x2F, ..] }

// Whether the bytes are a single or a first frame.
spec fn is_new_message(data: Data) -> Bool {
  frame = decode(data) catch _ { return false }
  frame is :single(_) | :first(_, _)
}

// A finding is listed once if it's shown, and otherwise not at all.
pub spec fn lists(findings: [Finding], found: Finding, is_shown: Bool) -> Bool {
  findings.count_of(found) == if is_shown { 1 } else { 0 }
}

spec fn Watch.blames(self, side: Side, from: Int, at: Stamp, data: Data, limits: Limits) -> Bool {
  any fault: Fault {
    @shows(from, at, data, limits, :fault(fault)) and blame(fault) == side
  }
}

// Each `shows` function says just when something is a finding.

// The bytes of a frame show something by the silence before them, which began at `from`, or by what
// they say.
pub spec fn Watch.shows(
  self,
  from: Int,
  at: Stamp,
  data: Data,
  limits: Limits,
  found: Finding,
) -> Bool {
  if @silence_shows(at.time, is_new_message(data), limits, found) { return true }
  later = @just_before(from, at.time, data, limits)
  frame = decode(data) catch defect { return later.defect_shows(defect, found) }
  later.frame_shows(at, frame, limits, found)
}

pub spec fn Watch.silence_shows(
  self,
  now: Int,
  starts_again: Bool,
  limits: Limits,
  found: Finding,
) -> Bool {
  :open(message) = @scene else return false
  has_timed_out(message.frames, now, starts_again, limits) and match found {
    :fault(:no_piece(since)) => since == message.last_step and has_room(message.frames)
    :fault(:no_reply(since)) => since == message.last_step
      and not has_room(message.frames)
      and not message.was_hurried
      and (not message.is_out_of_step or piece_count(message.frames) == 0)
    :abandoned(progress) => message.has_reached(progress)
    else => false
  }
}

pub spec fn Watch.frame_shows(
  self,
  at: Stamp,
  frame: Frame,
  limits: Limits,
  found: Finding,
) -> Bool {
  if frame is :single(bytes) and found is :delivered(first_line, payload) {
    return first_line == at.line and payload == bytes
  }

  match @scene {
    :unseen => found is :missed_start and frame is :piece(_, _) | :reply(_)
    :idle => match found {
      :fault(:stray_piece) => frame is :piece(_, _) and not @excuses_piece
      :fault(:stray_reply) => frame is :reply(_)
        and not @excuses_reply
        and not @expects_old_reply(at.time, limits.timeout)
      else => false
    }
    :open(message) => match found {
      :fault(fault) => message.is_fault(at.time, frame, limits, fault)
      :delivered(first_line, payload) => frame is :piece(number, bytes)
        and message.fits(number, bytes)
        and 0 < bytes_missing(message.frames) <= 7
        and first_line == message.first_line
        and payload == carried(message.frames) + bytes.first_items(bytes_missing(message.frames))
      :abandoned(progress) => message.has_reached(progress) and message.is_abandoned_by(frame)
      :refused(progress) => message.has_reached(progress) and message.is_refused_by(frame)
      :cut_off(_) | :missed_start => false
    }
  }
}

spec fn Message.is_fault(self, time: Int, frame: Frame, limits: Limits, fault: Fault) -> Bool {
  match (frame, fault) {
    (:single(_) | :first(_, _), :interrupted) => true
    (:piece(number, _), :no_permission(named)) => named == number and not has_room(@frames)
    (:piece(number, _), :too_soon(named, elapsed, gap)) => named == number
      and is_too_soon(@frames, time, limits)
      and last_piece_time(@frames) == time - elapsed
      and gap == latest_gap(@frames)
    (:piece(number, _), :misfit(:wrong_number(due, named))) =>
      named == number and due == due_number(@frames) and number != due
    (:piece(number, bytes), :misfit(:short(needed))) => number == due_number(@frames)
      and needed == min(7, bytes_missing(@frames))
      and bytes.size < needed
    (:reply(_), :reply_in_block) => not @heeds_replies()
    (:reply(:proceed(grant)), :reserved_gap(code)) =>
      code == grant.gap_code and listed_gap(code) is none and @heeds_replies()
    (:reply(:overflow), :late_refusal) => @heeds_replies() and not @may_be_refused()
    else => false
  }
}

pub spec fn Watch.defect_shows(self, defect: Defect, found: Finding) -> Bool {
  match found {
    :fault(:malformed(named)) => named == defect
    :abandoned(progress) => @scene is :open(message)
      and message.has_reached(progress)
      and defect is :unknown_status
      and not has_room(message.frames)
    else => false
  }
}

pub spec fn Watch.end_shows(self, end: Int, limits: Limits, found: Finding) -> Bool {
  if @scene is :open(message) and is_overdue(message.frames, end, limits.timeout) {
    @silence_shows(end, starts_again: false, limits, found)
  } else {
    @cut_shows(found)
  }
}

pub spec fn Watch.cut_shows(self, found: Finding) -> Bool {
  @scene is :open(message) and found is :cut_off(progress) and message.has_reached(progress)
}

// Each `after` function says what's remembered next.

pub spec fn Watch.after(self, from: Int, at: Stamp, data: Data, limits: Limits) -> Watch {
  later = @just_before(from, at.time, data, limits)
  frame = decode(data) catch defect { return later.after_defect(defect) }
  later.after_frame(at, frame, limits)
}

spec fn Watch.just_before(self, from: Int, now: Int, data: Data, limits: Limits) -> Watch {
  settled = @after_quiet(now - from, is_from(:receiver, data), limits.timeout)
  settled.after_silence(now, is_new_message(data), limits)
}

pub spec fn Watch.after_quiet(self, quiet: Int, is_reply: Bool, timeout: Int) -> Watch {
  patience = if is_reply { timeout } else { timeout + 127_000 }
  scene: Scene = if @scene is not :open(_) and quiet > patience { :idle } else { @scene }
  Watch {
    ..self,
    scene,
    excuses_piece: @excuses_piece and quiet <= timeout + 127_000,
    excuses_reply: @excuses_reply and quiet <= patience,
  }
}

pub spec fn Watch.after_silence(self, now: Int, starts_again: Bool, limits: Limits) -> Watch {
  if @scene is :open(message) and has_timed_out(message.frames, now, starts_again, limits) {
    Watch { ..@after_abandoning(), unanswered: none }
  } else {
    self
  }
}

spec fn Watch.after_abandoning(self) -> Watch {
  Watch { ..self, scene: :idle, excuses_piece: true, excuses_reply: true, may_resume: true }
}

pub spec fn Watch.after_defect(self, defect: Defect) -> Watch {
  match @scene {
    :open(message) if defect is :unknown_status and not has_room(message.frames) =>
      @after_abandoning()
    _ if defect.is_reply => self
    :open(message) => Watch { ..self, scene: :open(Message { ..message, is_out_of_step: true }) }
    else => Watch { ..self, scene: :idle, excuses_piece: true, excuses_reply: true }
  }
}

pub spec fn Watch.after_frame(self, at: Stamp, frame: Frame, limits: Limits) -> Watch {
  Watch {
    scene: @scene_after(at, frame, limits),
    excuses_piece: @excuses_piece_after(frame),
    excuses_reply: @excuses_reply_after(at.time, frame, limits.timeout),
    may_resume: @may_resume_after(frame),
    unanswered: @unanswered_after(at.time, frame, limits.timeout),
  }
}

spec fn Watch.scene_after(self, at: Stamp, frame: Frame, limits: Limits) -> Scene {
  match (@scene, frame) {
    (_, :first(_, _)) => :open(Message {
      first_line: at.line,
      last_step: at,
      frames: [TimedFrame { time: at.time, frame }],
      is_out_of_step: @scene is :open(_) or @expects_old_reply(at.time, limits.timeout),
      has_run_ahead: false,
      was_hurried: false,
    })
    (:open(message), _) => message.after(at, frame, limits)
    else => :idle
  }
}

spec fn Watch.excuses_piece_after(self, frame: Frame) -> Bool {
  match (@scene, frame) {
    (_, :first(_, _)) => false
    (:open(message), _) =>
      message.is_abandoned_by(frame) or (message.is_refused_by(frame) and message.is_out_of_step)
    (_, :single(_)) => false
    (_, :piece(_, _)) => true
    (_, :reply(reply)) => @excuses_piece or (reply is :proceed(_) and @may_resume)
  }
}

spec fn Watch.excuses_reply_after(self, now: Int, frame: Frame, timeout: Int) -> Bool {
  match (@scene, frame) {
    (_, :first(_, _)) => false
    (:open(message), _) => message.is_abandoned_by(frame)
      or (message.is_ended_by(frame) and (message.is_out_of_step or message.is_outrun_by(frame)))
    (_, :single(_)) => false
    (_, :piece(_, _)) => true
    (_, :reply(_)) => @excuses_reply or @expects_old_reply(now, timeout)
  }
}

spec fn Watch.may_resume_after(self, frame: Frame) -> Bool {
  match (@scene, frame) {
    (_, :single(_) | :first(_, _)) => false
    (:open(message), _) => message.is_abandoned_by(frame)
    else => @may_resume
  }
}

spec fn Watch.unanswered_after(self, now: Int, frame: Frame, timeout: Int) -> Int? {
  match (@scene, frame) {
    (_, :reply(:wait)) if @expects_old_reply(now, timeout) => now
    (_, :reply(_)) => none
    (:open(message), _) if message.may_owe_reply() => now
    else => @unanswered
  }
}

spec fn Message.after(self, at: Stamp, frame: Frame, limits: Limits) -> Scene {
  if @is_ended_by(frame) { return :idle }
  if frame is :reply(_) and not @heeds_replies() { return :open(self) }
  :open(Message {
    first_line: @first_line,
    last_step: at,
    frames: @frames + [TimedFrame { time: at.time, frame }],
    is_out_of_step: @is_out_of_step or @is_outrun_by(frame),
    has_run_ahead: @has_run_ahead or @is_outrun_by(frame),
    was_hurried: frame is :piece(_, _) and (@was_hurried or is_too_soon(@frames, at.time, limits)),
  })
}
