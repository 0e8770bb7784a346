// The agreement between a sender and a receiver, as the generator's and the checker's claims state
// it. None of this is compiled, and it uses none of the code that it judges.
//
// `frames` are those of one message so far, from both sides.

import ./channel { Limits }
import ./frame { Grant, TimedFrame, listed_gap, required_gap }

// The length that the first frame gave.
pub spec fn announced(frames: [TimedFrame]) -> Int {
  if frames.first()?.frame is some(:first(length, _)) { length } else { 0 }
}

pub spec fn carried(frames: [TimedFrame]) -> [u8] {
  last = frames.last() else return []
  earlier = carried(frames[..frames.size - 1])
  match last.frame {
    :single(bytes) | :first(_, bytes) | :piece(_, bytes) => earlier + bytes
    :reply(_) => earlier
  }
}

pub spec fn bytes_missing(frames: [TimedFrame]) -> Int { announced(frames) - carried(frames).size }

pub spec fn piece_count(frames: [TimedFrame]) -> Int {
  frames.count(timed => timed.frame is :piece(_, _))
}

pub spec fn due_number(frames: [TimedFrame]) -> Int { (piece_count(frames) + 1) % 16 }

pub spec fn latest_grant(frames: [TimedFrame]) -> Grant? {
  last = frames.last() else return none
  if last.frame is :reply(:proceed(grant)) {
    grant
  } else {
    latest_grant(frames[..frames.size - 1])
  }
}

pub spec fn pieces_since_grant(frames: [TimedFrame]) -> Int {
  claim result >= 0

  last = frames.last() else return 0
  match last.frame {
    :reply(:proceed(_)) => 0
    :piece(_, _) => pieces_since_grant(frames[..frames.size - 1]) + 1
    else => pieces_since_grant(frames[..frames.size - 1])
  }
}

// How many waits the frames end with.
pub spec fn waits_in_a_row(frames: [TimedFrame]) -> Int {
  last = frames.last() else return 0
  if last.frame is :reply(:wait) { waits_in_a_row(frames[..frames.size - 1]) + 1 } else { 0 }
}

pub spec fn last_piece_time(frames: [TimedFrame]) -> Int? {
  claim if result is some(time) { 0 <= time <= Int.max_value() }

  last = frames.last() else return none
  if last.frame is :piece(_, _) { last.time } else { last_piece_time(frames[..frames.size - 1]) }
}

// Whether it's the sender's turn. If not, a reply is due.
pub spec fn has_room(frames: [TimedFrame]) -> Bool {
  latest_grant(frames) is some(grant)
    and (grant.block_size == 0 or pieces_since_grant(frames) < grant.block_size)
}

pub spec fn latest_gap(frames: [TimedFrame]) -> Int {
  if latest_grant(frames) is some(grant) { required_gap(grant) } else { 0 }
}

// Whether a piece at this time is at least the latest gap after the one before.
pub spec fn keeps_gap(frames: [TimedFrame], time: Int) -> Bool {
  previous = last_piece_time(frames) else return true
  time - previous >= latest_gap(frames)
}

// Whether a piece at this time breaks the gap, as far as the limits hold it to one.
pub spec fn is_too_soon(frames: [TimedFrame], time: Int, limits: Limits) -> Bool {
  is_exempt = limits.gap_within_blocks and pieces_since_grant(frames) == 0
  not is_exempt and not keeps_gap(frames, time + limits.tolerance)
}

// Whether the side whose turn it is has run out of time. The sender has the gap on top.
pub spec fn is_overdue(frames: [TimedFrame], now: Int, timeout: Int) -> Bool {
  frames.last() is some(last)
    and now > last.time + timeout + if has_room(frames) { latest_gap(frames) } else { 0 }
}

// Whether the message has ended in a timeout by now. A reply at just the timeout is in time, but so
// is a sender that gives up on it then, or within the tolerance, and starts again.
pub spec fn has_timed_out(
  frames: [TimedFrame],
  now: Int,
  starts_again: Bool,
  limits: Limits,
) -> Bool {
  is_overdue(frames, now, limits.timeout)
    or (starts_again
      and not has_room(frames)
      and frames.last() is some(last)
      and now >= last.time + limits.timeout - limits.tolerance)
}

// The whole agreement: whether this may be the next frame. Between messages, `frames` is empty.
pub spec fn allows(frames: [TimedFrame], next: TimedFrame, limits: Limits) -> Bool {
  if frames.is_empty() { return next.frame is :single(_) | :first(_, _) }

  not is_overdue(frames, next.time, limits.timeout) and match next.frame {
    :single(_) | :first(_, _) => false
    :piece(number, bytes) => has_room(frames)
      and not is_too_soon(frames, next.time, limits)
      and number == due_number(frames)
      and bytes.size >= min(7, bytes_missing(frames))
    :reply(:proceed(grant)) => not has_room(frames) and listed_gap(grant.gap_code) is not none
    :reply(:wait) => not has_room(frames)
    :reply(:overflow) => not has_room(frames) and piece_count(frames) == 0
  }
}
