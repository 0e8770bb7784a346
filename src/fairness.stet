// Rule 6 as the two sides would put it. The rest of this module lists the checker's findings one by
// one, and could share a mistake with the checker. These claims hold that list to `allows`, and
// Bench's claims hold the checker to the list.
part of judgment

// The frames of the message under way, if there is one.
spec fn Watch.frames(self) -> [TimedFrame] {
  if @scene is :open(message) { message.frames } else { [] }
}

spec fn is_late(side: Side, frames: [TimedFrame], now: Int, timeout: Int) -> Bool {
  is_overdue(frames, now, timeout) and (side is :sender) == has_room(frames)
}

spec fn is_from(side: Side, data: Data) -> Bool {
  (side is :receiver) == (data is [0x30..=0x3F, ..])
}

spec fn is_allowed(frames: [TimedFrame], at: Stamp, data: Data, limits: Limits) -> Bool {
  frame = decode(data) catch _ { return false }
  allows(frames, TimedFrame { time: at.time, frame }, limits.timeout, limits.tolerance)
}

spec fn Watch.blames(self, side: Side, from: Int, at: Stamp, data: Data, limits: Limits) -> Bool {
  any fault: Fault {
    @shows(from, at, data, limits, :fault(fault)) and blame(fault) == side
  }
}

// Nothing that has gone before lets either side off.
spec fn Watch.excuses_nobody(self) -> Bool {
  @unanswered is none and match @scene {
    :idle => true
    :open(message) => not message.is_out_of_step and not message.has_run_ahead
    :unseen | :draining => false
  }
}

// Whatever has gone before, a side is only blamed for being late, or for a frame of its own that
// the agreement forbids. After a timeout, a new message may begin.
pub proof fn only_a_breaker_is_blamed(
  watch: Watch,
  side: Side,
  from: Int,
  at: Stamp,
  data: Data,
  limits: Limits,
) {
  spec frames = watch.frames()
  spec live = if is_overdue(frames, at.time, limits.timeout) { [] } else { frames }
  claim if watch.blames(side, from, at, data, limits) {
    is_late(side, frames, at.time, limits.timeout)
      or (is_from(side, data) and not is_allowed(live, at, data, limits))
  }
}

// Whichever side breaks the agreement first is blamed.
pub proof fn the_first_breaker_is_blamed(
  watch: Watch,
  side: Side,
  from: Int,
  at: Stamp,
  data: Data,
  limits: Limits,
) {
  require watch.excuses_nobody()

  spec frames = watch.frames()
  spec is_breaker = if is_overdue(frames, at.time, limits.timeout) {
    is_late(side, frames, at.time, limits.timeout)
  } else {
    is_from(side, data) and not is_allowed(frames, at, data, limits)
  }

  claim if is_breaker { watch.blames(side, from, at, data, limits) }

  if is_breaker {
    fault = watch.breach(at, data, limits)
    prove watch.shows(from, at, data, limits, :fault(fault)) and blame(fault) == side
  }
}

// At the end of the log, a side is only blamed for being late. It is, unless something excuses it.
pub proof fn the_end_is_fair(watch: Watch, side: Side, end: Int, timeout: Int) {
  spec late = is_late(side, watch.frames(), end, timeout)
  spec is_blamed = any fault: Fault {
    watch.end_shows(end, timeout, :fault(fault)) and blame(fault) == side
  }

  claim if is_blamed { late }
  claim if late and watch.excuses_nobody() { is_blamed }

  if late and watch.excuses_nobody() and watch.scene is :open(message) {
    fault = message.lateness()
    prove watch.end_shows(end, timeout, :fault(fault)) and blame(fault) == side
  }
}

// These two only tell the prover which fault to look for. No claim rests on them.

spec fn Message.lateness(self) -> Fault {
  if has_room(@frames) { :no_piece(@last_step) } else { :no_reply(@last_step) }
}

spec fn Watch.breach(self, at: Stamp, data: Data, limits: Limits) -> Fault {
  if @scene is :open(late) and is_overdue(late.frames, at.time, limits.timeout) {
    return late.lateness()
  }

  frame = decode(data) catch defect { return :malformed(defect) }
  :open(message) = @scene else return if frame is :reply(_) { :stray_reply } else { :stray_piece }
  frames = message.frames
  match frame {
    :single(_) | :first(_, _) => :interrupted
    :piece(number, bytes) => {
      if not has_room(frames) { return :no_permission(number) }
      if number != due_number(frames) { return :misfit(:wrong_number(due_number(frames), number)) }
      needed = min(7, bytes_missing(frames))
      if bytes.size < needed { return :misfit(:short(needed)) }
      :too_soon(number, at.time - (last_piece_time(frames) else 0), latest_gap(frames))
    }
    :reply(_) if has_room(frames) => :reply_in_block
    :reply(:proceed(grant)) => :reserved_gap(grant.gap_code)
    :reply(_) => :late_refusal
  }
}
