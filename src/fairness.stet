// Rule 5 as the two sides would put it. The rest of this module lists the checker's findings one by
// one, and could share a mistake with the checker. These claims hold that list to `allows`, and
// Bench's claims hold the checker to the list.
part of judgment

// The frames of the message under way, if there is one.
spec fn Watch.frames(self) -> [TimedFrame] {
  if @scene is :open(message) { message.frames } else { [] }
}

spec fn has_turn(side: Side, frames: [TimedFrame]) -> Bool { (side is :sender) == has_room(frames) }

spec fn is_from(side: Side, data: Data) -> Bool {
  (side is :receiver) == (data is [0x30..=0x3F, ..])
}

spec fn is_allowed(frames: [TimedFrame], at: Stamp, data: Data, limits: Limits) -> Bool {
  frame = decode(data) catch _ { return false }
  allows(frames, TimedFrame { time: at.time, frame }, limits)
}

spec fn Watch.blames(self, side: Side, from: Int, at: Stamp, data: Data, limits: Limits) -> Bool {
  any fault: Fault {
    @shows(from, at, data, limits, :fault(fault)) and blame(fault) == side
  }
}

// Nothing that has gone before lets either side off.
spec fn Watch.excuses_nobody(self) -> Bool {
  @unanswered is none and not (@excuses_piece or @excuses_reply or @may_resume) and match @scene {
    :idle => true
    :open(message) => not (message.is_out_of_step or message.has_run_ahead or message.was_hurried)
    :unseen => false
  }
}

// Whatever has gone before, a side is only blamed for being late, or for a frame of its own that
// the agreement forbids. After a timeout, a new message may begin.
pub proof fn only_a_breaker_is_blamed(
  watch: Watch,
  side: Side,
  from: Int,
  at: Stamp,
  data: Data,
  limits: Limits,
) {
  spec frames = watch.frames()
  spec is_late = has_timed_out(frames, at.time, is_new_message(data), limits)
  spec live = if is_late { [] } else { frames }
  claim if watch.blames(side, from, at, data, limits) {
    (is_late and has_turn(side, frames))
      or (is_from(side, data) and not is_allowed(live, at, data, limits))
  }
}

// Whichever side breaks the agreement first is blamed, unless it may just seem to, because the log
// missed the start of its message.
pub proof fn the_first_breaker_is_blamed(
  watch: Watch,
  side: Side,
  from: Int,
  at: Stamp,
  data: Data,
  limits: Limits,
) {
  require watch.excuses_nobody() or watch == Watch {}

  spec frames = watch.frames()
  spec is_breaker = if has_timed_out(frames, at.time, is_new_message(data), limits) {
    has_turn(side, frames)
  } else {
    is_from(side, data) and not is_allowed(frames, at, data, limits)
  }

  spec is_excused = watch == Watch {} and watch.shows(from, at, data, limits, :missed_start)
  claim if is_breaker and not is_excused { watch.blames(side, from, at, data, limits) }

  if is_breaker and not is_excused {
    fault = watch.breach(at, data, limits)
    prove watch.shows(from, at, data, limits, :fault(fault)) and blame(fault) == side
  }
}

// A sender that has waited out the timeout for a reply is never blamed for starting again. By the
// logger's clock, it may be early by the tolerance.
pub proof fn a_sender_may_try_again(
  watch: Watch,
  from: Int,
  at: Stamp,
  data: Data,
  limits: Limits,
) {
  require not has_room(watch.frames())
  require watch.frames().last() is some(last)
    and at.time + limits.tolerance >= last.time + limits.timeout

  claim if is_new_message(data) { not watch.blames(:sender, from, at, data, limits) }
}

// That shows just what any longer wait would, and leaves no more excuses.
pub proof fn a_retry_is_a_timeout(
  watch: Watch,
  from: Int,
  at: Stamp,
  later: Stamp,
  data: Data,
  limits: Limits,
) {
  require not has_room(watch.frames()) and is_new_message(data) and later.line == at.line
  require watch.frames().last() is some(last)
    and at.time + limits.tolerance >= last.time + limits.timeout
    and later.time > last.time + limits.timeout

  claim every found: Finding {
    watch.shows(from, at, data, limits, found) == watch.shows(from, later, data, limits, found)
  }

  claim watch.after(from, at, data, limits).excuses_nobody()
}

// At the end of the log, a side is only blamed for being late. It is, unless something excuses it.
pub proof fn the_end_is_fair(watch: Watch, side: Side, end: Int, limits: Limits) {
  spec late = is_overdue(watch.frames(), end, limits.timeout) and has_turn(side, watch.frames())
  spec is_blamed = any fault: Fault {
    watch.end_shows(end, limits, :fault(fault)) and blame(fault) == side
  }

  claim if is_blamed { late }
  claim if late and watch.excuses_nobody() { is_blamed }

  if late and watch.excuses_nobody() and watch.scene is :open(message) {
    fault = message.lateness()
    prove watch.end_shows(end, limits, :fault(fault)) and blame(fault) == side
  }
}

// The same, of all the frames of one direction of a pair.
pub spec data Log { start: Int, limits: Limits, frames: List<(Stamp, Data)> }

spec fn Log.earlier(self) -> Log { Log { ..self, frames: @frames[..max(@frames.size - 1, 0)] } }

spec fn Log.quiet_since(self) -> Int {
  if @frames.last() is some((at, _)) { at.time } else { @start }
}

spec fn Log.watch(self) -> Watch {
  decreases @frames.size

  (at, data) = @frames.last() else return Watch {}
  before = @earlier()
  before.watch().after(before.quiet_since(), at, data, @limits)
}

// No frame shows a fault, or that a message began before the log.
spec fn Log.draws_no_complaint(self) -> Bool {
  decreases @frames.size

  (at, data) = @frames.last() else return true
  before = @earlier()
  before.draws_no_complaint()
    and not before.watch().blames(:sender, before.quiet_since(), at, data, @limits)
    and not before.watch().blames(:receiver, before.quiet_since(), at, data, @limits)
    and not before.watch().shows(before.quiet_since(), at, data, @limits, :missed_start)
}

// The frames of the last message, unless it's whole or was refused.
spec fn Log.unfinished(self) -> [TimedFrame] {
  decreases @frames.size

  (at, data) = @frames.last() else return []
  frame = decode(data) catch _ { return [] }
  frames = @earlier().unfinished() + [TimedFrame { time: at.time, frame }]
  if frame is :reply(:overflow) or bytes_missing(frames) <= 0 { [] } else { frames }
}

spec fn Log.keeps_agreement(self) -> Bool {
  decreases @frames.size

  (at, data) = @frames.last() else return true
  @earlier().keeps_agreement() and is_allowed(@earlier().unfinished(), at, data, @limits)
}

// No correct log draws a complaint, and every other does. So no excuse can hide a log's only fault.
pub proof fn a_log_is_judged_by_the_agreement(log: Log) {
  decreases log.frames.size
  claim log.draws_no_complaint() == log.keeps_agreement()
  claim if log.keeps_agreement() {
    log.watch().frames() == log.unfinished() and log.watch().is_untroubled()
  }

  if log.frames.last() is some((at, data)) {
    before = log.earlier()
    a_log_is_judged_by_the_agreement(before)
    if before.keeps_agreement() {
      a_frame_is_judged_by_the_agreement(before.watch(), before.quiet_since(), at, data, log.limits)
    }
  }
}

spec fn Log.blames_nobody(self) -> Bool {
  decreases @frames.size

  (at, data) = @frames.last() else return true
  before = @earlier()
  before.blames_nobody()
    and not before.watch().blames(:sender, before.quiet_since(), at, data, @limits)
    and not before.watch().blames(:receiver, before.quiet_since(), at, data, @limits)
}

// Whether `log` is what a logger that was started late would have seen of `whole`.
spec fn is_tail_of(log: Log, whole: Log) -> Bool {
  decreases log.frames.size

  log.limits == whole.limits
    and if log.frames.is_empty() {
      log.start >= whole.quiet_since()
    } else {
      log.frames.last() == whole.frames.last() and is_tail_of(log.earlier(), whole.earlier())
    }
}

// Nobody is blamed for a correct exchange, whenever the logger was started.
pub proof fn a_late_start_blames_nobody(log: Log, whole: Log) {
  require is_tail_of(log, whole) and whole.keeps_agreement()
  decreases log.frames.size
  claim log.blames_nobody() and log.watch().trails(whole.watch())

  if log.frames.last() is some((at, data)) {
    (before, whole_before) = (log.earlier(), whole.earlier())
    a_late_start_blames_nobody(before, whole_before)
    a_log_is_judged_by_the_agreement(whole_before)

    a_frame_after_a_late_start_blames_nobody(
      before.watch(),
      whole_before.watch(),
      before.quiet_since(),
      whole_before.quiet_since(),
      at,
      data,
      log.limits,
    )
  }
}

// It knows of the same message as a watch that saw everything, or knows that it may have missed
// one.
spec fn Watch.trails(self, full: Watch) -> Bool {
  @unanswered is none and match @scene {
    :unseen => @excuses_piece and @excuses_reply
    :idle => if @excuses_reply { @excuses_piece } else { full.scene is not :open(_) }
    :open(_) => @scene == full.scene
  }
}

proof fn a_frame_after_a_late_start_blames_nobody(
  watch: Watch,
  full: Watch,
  from: Int,
  full_from: Int,
  at: Stamp,
  data: Data,
  limits: Limits,
) {
  require watch.trails(full)
    and full.is_untroubled()
    and is_allowed(full.frames(), at, data, limits)
  require if full.frames().last() is some(last) { last.time <= from }

  claim not watch.blames(:sender, from, at, data, limits)
  claim not watch.blames(:receiver, from, at, data, limits)
  claim watch.after(from, at, data, limits).trails(full.after(full_from, at, data, limits))
}

spec fn Watch.is_untroubled(self) -> Bool {
  (@excuses_nobody() or self == Watch {}) and (@frames().is_empty() or bytes_missing(@frames()) > 0)
}

proof fn a_frame_is_judged_by_the_agreement(
  watch: Watch,
  from: Int,
  at: Stamp,
  data: Data,
  limits: Limits,
) {
  require watch.is_untroubled()

  spec is_kept = is_allowed(watch.frames(), at, data, limits)
  claim is_kept
    == not (watch.blames(:sender, from, at, data, limits)
      or watch.blames(:receiver, from, at, data, limits)
      or watch.shows(from, at, data, limits, :missed_start))

  claim if is_kept and decode(data) returns frame {
    next = watch.after(from, at, data, limits)
    frames = watch.frames() + [TimedFrame { time: at.time, frame }]
    next.is_untroubled()
      and next.frames()
        == if frame is :reply(:overflow) or bytes_missing(frames) <= 0 { [] } else { frames }
  }

  if not is_kept {
    fault = watch.breach(at, data, limits)
    prove watch.shows(from, at, data, limits, :fault(fault))
      or watch.shows(from, at, data, limits, :missed_start)
  }
}

spec fn is_piece(data: Data) -> Bool { data is [0x20..=0x2F, ..] }

spec fn Log.ends_by_abandoning(self) -> Bool {
  @frames.last() is some((at, data))
    and not is_new_message(data)
    and any progress: Progress { @earlier().shows_next(at, data, :abandoned(progress)) }
}

// Whether the latest message was abandoned, or none has begun.
spec fn Log.is_left_unfinished(self) -> Bool {
  decreases @frames.size

  (_, data) = @frames.last() else return true
  @ends_by_abandoning() or (@earlier().is_left_unfinished() and not is_new_message(data))
}

// Whether the sender of such a message may think that it's still under way. That begins with the
// log, the abandoning or any grant, and lasts until a quiet of the timeout and the longest gap.
spec fn Log.may_go_on(self, now: Int) -> Bool {
  decreases @frames.size

  if not @is_left_unfinished() or now > @quiet_since() + @limits.timeout + 127_000 { return false }
  (at, data) = @frames.last() else return true
  @ends_by_abandoning() or data is [0x30, _, _, ..] or @earlier().may_go_on(at.time)
}

// Such a sender is never blamed for its piece, however late the receiver's replies have been.
pub proof fn a_late_grant_may_be_obeyed(log: Log, at: Stamp, data: Data) {
  require log.may_go_on(at.time) and is_piece(data)
  claim not log.watch().blames(:sender, log.quiet_since(), at, data, log.limits)

  the_excuse_for_a_piece_lasts(log, at.time)
}

proof fn the_excuse_for_a_piece_lasts(log: Log, now: Int) {
  decreases log.frames.size
  claim if log.is_left_unfinished() { log.watch().scene is not :open(_) and log.watch().may_resume }
  claim if log.may_go_on(now) { log.watch().excuses_piece }

  if log.frames.last() is some((at, _)) { the_excuse_for_a_piece_lasts(log.earlier(), at.time) }
}

// Whether the sender's latest frame delivered a message, and interrupted no other.
spec fn Log.sender_has_finished(self) -> Bool {
  decreases @frames.size

  (at, data) = @frames.last() else return false
  before = @earlier()
  if is_from(:receiver, data) { return before.sender_has_finished() }
  not before.shows_next(at, data, :fault(:interrupted)) and any found: Finding {
    before.shows_next(at, data, found) and found is :delivered(_, _)
  }
}

// Nothing in that message, and no reply since, excuses one more piece.
pub proof fn an_extra_piece_is_blamed(log: Log, at: Stamp, data: Data) {
  require log.sender_has_finished() and is_piece(data)
  claim log.shows_next(at, data, :fault(:stray_piece))

  a_delivery_leaves_no_excuse(log)
}

proof fn a_delivery_leaves_no_excuse(log: Log) {
  decreases log.frames.size

  spec watch = log.watch()
  claim if log.sender_has_finished() { watch.scene is :idle }
  claim if log.sender_has_finished() or watch.scene is :open(_) {
    not watch.excuses_piece and not watch.may_resume
  }

  if not log.frames.is_empty() { a_delivery_leaves_no_excuse(log.earlier()) }
}

spec fn Log.switched(self, gap_within_blocks: Bool) -> Log {
  Log { ..self, limits: Limits { ..@limits, gap_within_blocks } }
}

spec fn Log.shows_next(self, at: Stamp, data: Data, found: Finding) -> Bool {
  @watch().shows(@quiet_since(), at, data, @limits, found)
}

// Whatever has gone before, all that --gap-within-blocks hides is the gap before a block's first
// piece. All that it adds is a missing reply, which such a piece would have excused.
pub proof fn the_switch_only_spares_first_pieces(log: Log, at: Stamp, data: Data, found: Finding) {
  spec is_found_with = log.switched(true).shows_next(at, data, found)
  spec is_found_without = log.switched(false).shows_next(at, data, found)
  claim if is_found_without and not is_found_with {
    found is :fault(:too_soon(_, _, _))
      and pieces_since_grant(log.switched(false).watch().frames()) == 0
  }

  claim if is_found_with and not is_found_without { found is :fault(:no_reply(_)) }

  the_switch_follows_the_same_message(log)
}

// The two differ at most in that the other excuses a silence, after a piece that came too soon.
spec fn Watch.is_no_more_hurried_than(self, other: Watch) -> Bool {
  if @scene is :open(message) and other.scene is :open(hurried) and hurried.was_hurried {
    Watch { ..self, scene: :open(Message { ..message, was_hurried: true }) } == other
  } else {
    self == other
  }
}

proof fn the_switch_follows_the_same_message(log: Log) {
  decreases log.frames.size
  claim log.switched(true).watch().is_no_more_hurried_than(log.switched(false).watch())
  claim if log.switched(false).watch().scene is :open(message) { bytes_missing(message.frames) > 0 }

  if not log.frames.is_empty() { the_switch_follows_the_same_message(log.earlier()) }
}

// These two only tell the prover which fault to look for. No claim rests on them.

spec fn Message.lateness(self) -> Fault {
  if has_room(@frames) { :no_piece(@last_step) } else { :no_reply(@last_step) }
}

spec fn Watch.breach(self, at: Stamp, data: Data, limits: Limits) -> Fault {
  if @scene is :open(late) and has_timed_out(late.frames, at.time, is_new_message(data), limits) {
    return late.lateness()
  }

  frame = decode(data) catch defect { return :malformed(defect) }
  :open(message) = @scene else return if frame is :reply(_) { :stray_reply } else { :stray_piece }
  frames = message.frames
  match frame {
    :single(_) | :first(_, _) => :interrupted
    :piece(number, bytes) => {
      if not has_room(frames) { return :no_permission(number) }
      if number != due_number(frames) { return :misfit(:wrong_number(due_number(frames), number)) }
      needed = min(7, bytes_missing(frames))
      if bytes.size < needed { return :misfit(:short(needed)) }
      :too_soon(number, at.time - (last_piece_time(frames) else 0), latest_gap(frames))
    }
    :reply(_) if has_room(frames) => :reply_in_block
    :reply(:proceed(grant)) => :reserved_gap(grant.gap_code)
    :reply(_) => :late_refusal
  }
}
