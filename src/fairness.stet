// Who is blamed, as the two sides would put it: the first sentence of rule 5. judgment.stet lists
// the checker's findings one by one, and could share a mistake with the checker. These claims hold
// that list to `allows`, and Bench's claims hold the checker to the list.
part of judgment

// Whatever has gone before, a side is only blamed for being late, or for a frame of its own that
// the agreement forbids. After a timeout, a new message may begin.
pub proof fn only_a_breaker_is_blamed(
  watch: Watch,
  side: Side,
  from: Int,
  at: Stamp,
  data: Data,
  limits: Limits,
) {
  spec frames = watch.frames()
  spec is_late = has_timed_out(frames, at.time, is_new_message(data), limits)
  spec live = if is_late { [] } else { frames }
  claim if watch.blames(side, from, at, data, limits) {
    (is_late and has_turn(side, frames))
      or (is_from(side, data) and not is_allowed(live, at, data, limits))
  }
}

// Whichever side breaks the agreement first is blamed, unless it may just seem to, because the log
// missed the start of its message.
pub proof fn the_first_breaker_is_blamed(
  watch: Watch,
  side: Side,
  from: Int,
  at: Stamp,
  data: Data,
  limits: Limits,
) {
  require watch.excuses_nobody() or watch == Watch {}

  spec frames = watch.frames()
  spec is_breaker = if has_timed_out(frames, at.time, is_new_message(data), limits) {
    has_turn(side, frames)
  } else {
    is_from(side, data) and not is_allowed(frames, at, data, limits)
  }

  spec is_excused = watch == Watch {} and watch.shows(from, at, data, limits, :missed_start)
  claim if is_breaker and not is_excused { watch.blames(side, from, at, data, limits) }

  if is_breaker and not is_excused {
    fault = watch.likely_fault(at, data, limits)
    prove watch.shows(from, at, data, limits, :fault(fault)) and blame(fault) == side
  }
}

// At the end of the log, a side is only blamed for being late. It is, unless something excuses it.
pub proof fn the_end_is_fair(watch: Watch, side: Side, end: Int, limits: Limits) {
  spec late = is_overdue(watch.frames(), end, limits.timeout) and has_turn(side, watch.frames())
  spec is_blamed = any fault: Fault {
    watch.end_shows(end, limits, :fault(fault)) and blame(fault) == side
  }

  claim if is_blamed { late }
  claim if late and watch.excuses_nobody() { is_blamed }

  if late and watch.excuses_nobody() and watch.scene is :open(message) {
    fault = message.lateness()
    prove watch.end_shows(end, limits, :fault(fault)) and blame(fault) == side
  }
}

// No correct log draws a complaint, and every other does. So no excuse can hide a log's only fault.
pub proof fn a_log_is_judged_by_the_agreement(log: Log) {
  decreases log.frames.size
  claim log.draws_no_complaint() == log.keeps_agreement()
  claim if log.keeps_agreement() {
    log.watch().frames() == log.unfinished() and log.watch().is_untroubled()
  }

  if log.frames.last() is some((at, data)) {
    before = log.earlier()
    a_log_is_judged_by_the_agreement(before)
    if before.keeps_agreement() {
      a_frame_is_judged_by_the_agreement(before.watch(), before.quiet_since(), at, data, log.limits)
    }
  }
}

spec fn Watch.is_untroubled(self) -> Bool {
  (@excuses_nobody() or self == Watch {}) and (@frames().is_empty() or bytes_missing(@frames()) > 0)
}

proof fn a_frame_is_judged_by_the_agreement(
  watch: Watch,
  from: Int,
  at: Stamp,
  data: Data,
  limits: Limits,
) {
  require watch.is_untroubled()

  spec is_kept = is_allowed(watch.frames(), at, data, limits)
  claim is_kept
    == not (watch.blames(:sender, from, at, data, limits)
      or watch.blames(:receiver, from, at, data, limits)
      or watch.shows(from, at, data, limits, :missed_start))

  claim if is_kept and decode(data) returns frame {
    next = watch.after(from, at, data, limits)
    frames = watch.frames() + [TimedFrame { time: at.time, frame }]
    next.is_untroubled()
      and next.frames()
        == if frame is :reply(:overflow) or bytes_missing(frames) <= 0 { [] } else { frames }
  }

  if not is_kept {
    fault = watch.likely_fault(at, data, limits)
    prove watch.shows(from, at, data, limits, :fault(fault))
      or watch.shows(from, at, data, limits, :missed_start)
  }
}

// Nobody is blamed for a correct exchange, whenever the logger was started.
pub proof fn a_late_start_blames_nobody(log: Log, whole: Log) {
  require is_tail_of(log, whole) and whole.keeps_agreement()
  decreases log.frames.size
  claim log.blames_nobody() and log.watch().trails(whole.watch())

  if log.frames.last() is some((at, data)) {
    (before, whole_before) = (log.earlier(), whole.earlier())
    a_late_start_blames_nobody(before, whole_before)
    a_log_is_judged_by_the_agreement(whole_before)

    a_frame_after_a_late_start_blames_nobody(
      before.watch(),
      whole_before.watch(),
      before.quiet_since(),
      whole_before.quiet_since(),
      at,
      data,
      log.limits,
    )
  }
}

// It knows of the same message as a watch that saw everything, or knows that it may have missed
// one.
spec fn Watch.trails(self, full: Watch) -> Bool {
  @unanswered is none and match @scene {
    :unseen => @excuses_piece and @excuses_reply
    :idle => if @excuses_reply { @excuses_piece } else { full.scene is not :open(_) }
    :open(_) => @scene == full.scene
  }
}

proof fn a_frame_after_a_late_start_blames_nobody(
  watch: Watch,
  full: Watch,
  from: Int,
  full_from: Int,
  at: Stamp,
  data: Data,
  limits: Limits,
) {
  require watch.trails(full)
    and full.is_untroubled()
    and is_allowed(full.frames(), at, data, limits)
  require if full.frames().last() is some(last) { last.time <= from }

  claim not watch.blames(:sender, from, at, data, limits)
  claim not watch.blames(:receiver, from, at, data, limits)
  claim watch.after(from, at, data, limits).trails(full.after(full_from, at, data, limits))
}

// These two only tell the prover which fault to look for. No claim rests on them.

spec fn Message.lateness(self) -> Fault {
  if has_room(@frames) { :no_piece(@last_step) } else { :no_reply(@last_step) }
}

spec fn Watch.likely_fault(self, at: Stamp, data: Data, limits: Limits) -> Fault {
  if @scene is :open(late) and has_timed_out(late.frames, at.time, is_new_message(data), limits) {
    return late.lateness()
  }

  frame = decode(data) catch defect { return :malformed(defect) }
  :open(message) = @scene else return if frame is :reply(_) { :stray_reply } else { :stray_piece }
  frames = message.frames
  match frame {
    :single(_) | :first(_, _) => :interrupted
    :piece(number, bytes) => {
      if not has_room(frames) { return :no_permission(number) }
      if number != due_number(frames) { return :misfit(:wrong_number(due_number(frames), number)) }
      needed = min(7, bytes_missing(frames))
      if bytes.size < needed { return :misfit(:short(needed)) }
      :too_soon(number, at.time - (last_piece_time(frames) else 0), latest_gap(frames))
    }
    :reply(_) if has_room(frames) => :reply_in_block
    :reply(:proceed(grant)) => :reserved_gap(grant.gap_code)
    :reply(_) => :late_refusal
  }
}
