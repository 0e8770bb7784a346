// The questions that the proofs ask about a whole log.
part of judgment

// All the frames of one direction of a pair.
pub spec data Log { start: Int, limits: Limits, frames: List<(Stamp, Data)> }

spec fn Log.earlier(self) -> Log { Log { ..self, frames: @frames[..max(@frames.size - 1, 0)] } }

spec fn Log.quiet_since(self) -> Int {
  if @frames.last() is some((at, _)) { at.time } else { @start }
}

spec fn Log.watch(self) -> Watch {
  decreases @frames.size

  (at, data) = @frames.last() else return Watch {}
  before = @earlier()
  before.watch().after(before.quiet_since(), at, data, @limits)
}

// Whether one more frame would show this.
spec fn Log.shows_next(self, at: Stamp, data: Data, found: Finding) -> Bool {
  @watch().shows(@quiet_since(), at, data, @limits, found)
}

spec fn Log.blames_next(self, side: Side, at: Stamp, data: Data) -> Bool {
  @watch().blames(side, @quiet_since(), at, data, @limits)
}

spec fn Log.blames_nobody(self) -> Bool {
  decreases @frames.size

  (at, data) = @frames.last() else return true
  before = @earlier()
  before.blames_nobody()
    and not before.blames_next(:sender, at, data)
    and not before.blames_next(:receiver, at, data)
}

// No frame shows a fault, or that a message began before the log.
spec fn Log.draws_no_complaint(self) -> Bool {
  decreases @frames.size

  (at, data) = @frames.last() else return true
  before = @earlier()
  before.draws_no_complaint()
    and not before.blames_next(:sender, at, data)
    and not before.blames_next(:receiver, at, data)
    and not before.shows_next(at, data, :missed_start)
}

// The frames of the last message, unless it's whole or was refused.
spec fn Log.unfinished(self) -> [TimedFrame] {
  decreases @frames.size

  (at, data) = @frames.last() else return []
  frame = decode(data) catch _ { return [] }
  frames = @earlier().unfinished() + [TimedFrame { time: at.time, frame }]
  if frame is :reply(:overflow) or bytes_missing(frames) <= 0 { [] } else { frames }
}

spec fn Log.keeps_agreement(self) -> Bool {
  decreases @frames.size

  (at, data) = @frames.last() else return true
  @earlier().keeps_agreement() and is_allowed(@earlier().unfinished(), at, data, @limits)
}

spec fn Log.ends_by_abandoning(self) -> Bool {
  @frames.last() is some((at, data))
    and not is_new_message(data)
    and any progress: Progress { @earlier().shows_next(at, data, :abandoned(progress)) }
}

// Whether the latest message was abandoned, or none has begun.
spec fn Log.is_left_unfinished(self) -> Bool {
  decreases @frames.size

  (_, data) = @frames.last() else return true
  @ends_by_abandoning() or (@earlier().is_left_unfinished() and not is_new_message(data))
}

// Whether the sender of such a message may think that it's still under way. That begins with the
// log, the abandoning or any grant, and lasts until a quiet of the timeout and the longest gap.
spec fn Log.may_go_on(self, now: Int) -> Bool {
  decreases @frames.size

  if not @is_left_unfinished() or now > @quiet_since() + @limits.timeout + 127_000 { return false }
  (at, data) = @frames.last() else return true
  @ends_by_abandoning() or data is [0x30, _, _, ..] or @earlier().may_go_on(at.time)
}

// Whether the sender's latest frame delivered a message, and interrupted no other.
spec fn Log.sender_has_finished(self) -> Bool {
  decreases @frames.size

  (at, data) = @frames.last() else return false
  before = @earlier()
  if is_from(:receiver, data) { return before.sender_has_finished() }
  not before.shows_next(at, data, :fault(:interrupted)) and any found: Finding {
    before.shows_next(at, data, found) and found is :delivered(_, _)
  }
}

// Whether `log` is what a logger that was started late would have seen of `whole`.
spec fn is_tail_of(log: Log, whole: Log) -> Bool {
  decreases log.frames.size

  log.limits == whole.limits
    and if log.frames.is_empty() {
      log.start >= whole.quiet_since()
    } else {
      log.frames.last() == whole.frames.last() and is_tail_of(log.earlier(), whole.earlier())
    }
}

spec fn Log.with_gap_within_blocks(self, gap_within_blocks: Bool) -> Log {
  Log { ..self, limits: Limits { ..@limits, gap_within_blocks } }
}
