// What each term judges, and what breaks it, in terms of the frames that came before.
part of judgment

// Whether this is the right ruling on a frame's bytes.
pub spec fn Watch.rules(
  self,
  from: Int,
  time: Int,
  data: Data,
  limits: Limits,
  rule: Rule,
  ruling: Ruling,
) -> Bool {
  frame = decode(data) catch _ { return ruling is :unjudged }
  later = @just_before(from, time, data, limits)
  is_judged = later.judges(rule, frame)
  is_broken = later.breaks(rule, time, frame, data, limits.tolerance)
  match ruling {
    :unjudged => not is_judged
    :kept => is_judged and not is_broken
    :broken(evidence) => is_judged and is_broken and later.proves(rule, time, frame, data, evidence)
  }
}

// Rule 8 as the two sides would put it, for the terms that have excuses. A side is only blamed
// under them in its own turn, and in a log that would otherwise pass, no excuse hides a breach.
pub proof fn the_excuses_for_terms_are_fair(
  log: Log,
  at: Stamp,
  data: Data,
  rule: Rule,
  ruling: Ruling,
) {
  require log.watch().rules(log.quiet_since(), at.time, data, log.limits, rule, ruling)

  spec frames = log.watch().frames()
  claim if rule is :delay(_) | :waits(_) and ruling is :broken(_) {
    not frames.is_empty() and is_from(:sender, data) == has_turn(:sender, frames)
  }

  claim if log.keeps_agreement() and is_allowed(frames, at, data, log.limits) {
    match rule {
      :delay(most) =>
        (ruling is :broken(_)) == is_overdue(frames, at.time, most + log.limits.tolerance)
      :waits(most) => (ruling is :broken(_)) == (data[0] == 0x31 and waits_in_a_row(frames) >= most)
      else => true
    }
  }

  a_log_is_judged_by_the_agreement(log)
}

spec fn Watch.judges(self, rule: Rule, frame: Frame) -> Bool {
  if rule is :padding(_) { return true }
  if rule is :block(_) | :gap(_) { return frame is :reply(:proceed(_)) }

  :open(message) = @scene else return false
  not message.is_out_of_step and match (rule, frame) {
    (:delay(_), :piece(_, _)) => has_room(message.frames)
    (:delay(_), :reply(_)) => not has_room(message.frames) and not message.was_hurried
    (:waits(_), :reply(_)) => not has_room(message.frames)
    else => false
  }
}

spec fn Watch.breaks(
  self,
  rule: Rule,
  time: Int,
  frame: Frame,
  data: Data,
  tolerance: Int,
) -> Bool {
  match (rule, frame) {
    (:delay(most), :reply(_)) => @time_since_step(time) > most + tolerance
    (:delay(most), :piece(_, _)) =>
      @time_since_step(time) > most + tolerance + latest_gap(@frames())
    (:waits(most), :reply(:wait)) => waits_in_a_row(@frames()) >= most
    (:block(sizes), :reply(:proceed(grant))) => not (sizes.low <= grant.block_size <= sizes.high)
    (:gap(gaps), :reply(:proceed(grant))) => not (gaps.low <= required_gap(grant) <= gaps.high)
    (:padding(byte), _) => data.size < 8
      or any index in 0..8 { @is_padding(index, frame) and data[index] != byte }
    else => false
  }
}

// Whether this is what to show of a breach.
spec fn Watch.proves(
  self,
  rule: Rule,
  time: Int,
  frame: Frame,
  data: Data,
  shown: Evidence,
) -> Bool {
  match (rule, shown) {
    (:delay(_), :time(micros)) => micros == @time_since_step(time)
    (:waits(_), :number(place)) => place == waits_in_a_row(@frames()) + 1
    (:block(_), :number(size)) => frame is :reply(:proceed(grant)) and size == grant.block_size
    (:gap(_), :time(micros)) => frame is :reply(:proceed(grant)) and micros == required_gap(grant)
    (:padding(_), :bytes(bytes)) => bytes == data
    else => false
  }
}

spec fn Watch.time_since_step(self, now: Int) -> Int { now - (@frames().last()?.time else now) }

spec fn Watch.is_padding(self, index: Int, frame: Frame) -> Bool {
  match frame {
    :single(payload) => index > payload.size
    :first(_, _) => false
    :piece(number, bytes) => @scene is :open(message)
      and message.fits(number, bytes)
      and index > bytes_missing(message.frames)
    :reply(_) => index >= 3
  }
}
