// Produces both sides of a correct transfer, one frame at a time.
//
// It keeps its own count of blocks and gaps, and shares none of that with the checker, so that each
// is a test of the other.

import ./frame {
  Frame, Grant, Micros, Reply, capacity, first_capacity, max_length, required_gap, standard_timeout,
}
import ./profile { Profile }

pub type Payload = List<u8> where 1 <= it.size <= max_length

// How long one frame takes on the bus. With the longest gap, it still has to be within the timeout.
pub type FrameTime = Int where 1 <= it <= standard_timeout - 127_000

// As in a log, the time is when the frame ends.
pub data TimedFrame { time: Micros, frame: Frame }

pub type Generator {
  pub readonly payload: Payload,
  pub readonly frame_time: FrameTime,
  profile: Profile,
  earliest: Micros,  // When the next frame can end, if there is no gap to keep.
  sent: Size = 0,
  pieces: Size = 0,
  replies: Size = 0,
  grant: Grant? = none,  // The latest reply, if it was a grant.
  pieces_in_block: Size = 0,
  last_piece: Micros? = none,
  pub readonly history: ProofOnly<List<TimedFrame>> = proof_only([]),  // The frames so far.
}
  claim @sent <= @payload.size and carried(@history) == @payload[..@sent]
  claim @pieces == piece_count(@history)
  claim @grant == latest_grant(@history)
  claim @pieces_in_block == pieces_since_reply(@history)
  claim @last_piece == last_piece_time(@history)
  claim if @sent == 0 { @history.is_empty() }
  claim if @history.last() is some(last) { @earliest >= last.time + @frame_time }

// What someone who had watched these frames would know.

spec fn carried(frames: [TimedFrame]) -> [u8] {
  last = frames.last() else return []
  earlier = carried(frames[..frames.size - 1])
  match last.frame {
    :single(bytes) | :first(_, bytes) | :piece(_, bytes) => earlier + bytes
    :reply(_) => earlier
  }
}

spec fn piece_count(frames: [TimedFrame]) -> Int {
  frames.count(timed => timed.frame is :piece(_, _))
}

spec fn latest_grant(frames: [TimedFrame]) -> Grant? {
  last = frames.last() else return none
  match last.frame {
    :reply(:proceed(grant)) => grant
    :piece(_, _) => latest_grant(frames[..frames.size - 1])
    else => none
  }
}

spec fn pieces_since_reply(frames: [TimedFrame]) -> Int {
  last = frames.last() else return 0
  if last.frame is :piece(_, _) { pieces_since_reply(frames[..frames.size - 1]) + 1 } else { 0 }
}

spec fn last_piece_time(frames: [TimedFrame]) -> Int? {
  last = frames.last() else return none
  if last.frame is :piece(_, _) { last.time } else { last_piece_time(frames[..frames.size - 1]) }
}

spec fn has_room(frames: [TimedFrame]) -> Bool {
  latest_grant(frames) is some(grant)
    and (grant.block_size == 0 or pieces_since_reply(frames) < grant.block_size)
}

// Whether the bus is idle for the latest gap between the last piece and one that ends at this time.
spec fn keeps_gap(frames: [TimedFrame], time: Int, frame_time: Int) -> Bool {
  previous = last_piece_time(frames) else return true
  latest_grant(frames) is some(grant) and time - frame_time - previous >= required_gap(grant)
}

pub fn Generator.new(
  take payload: Payload,
  take profile: Profile,
  start: Micros,
  frame_time: FrameTime,
) -> Generator {
  Generator { payload, profile, frame_time, earliest: start }
}

pub fn Generator.next(edit self) -> TimedFrame? {
  spec before = old @history
  claim @history == if result is some(timed) { before + [timed] } else { before }
  claim @payload == old @payload and @frame_time == old @frame_time

  // Every piece respects the latest block size and minimum gap, and has the next number.
  claim if result is some(timed) and timed.frame is :piece(number, _) {
    has_room(before)
      and keeps_gap(before, timed.time, @frame_time)
      and number == (piece_count(before) + 1) % 16
  }

  // The receiver only replies when it's due to, and no two frames are on the bus at once.
  claim if result is some(timed) and timed.frame is :reply(_) {
    not before.is_empty() and not has_room(before)
  }

  claim if result is some(timed) and before.last() is some(last) {
    timed.time >= last.time + @frame_time
  }

  // The frames end just when they have carried the payload, whose true length they announced.
  claim (result is none) == (carried(before) == @payload)
  claim if result is some(timed) and timed.frame is :first(length, _) {
    before.is_empty() and length == @payload.size
  }

  // Only the last piece can be short, so padding never lands in the middle of the payload.
  claim if result is some(timed) and timed.frame is :piece(_, bytes) {
    bytes.size == 7 or carried(@history) == @payload
  }

  claim if result is some(timed) { timed.frame.is_well_formed() }

  if @sent == @payload.size { return none }
  if @sent == 0 { return @open() }
  if @grant is some(grant) and (grant.block_size == 0 or @pieces_in_block < grant.block_size) {
    return @send_piece(grant.gap())
  }

  @reply()
}

pub Generator is Iterator {
  fn next(edit self) -> TimedFrame? { @next() }
}

fn Generator.open(edit self) -> TimedFrame {
  proved require @sent == 0

  length = @payload.size
  @sent = if length <= capacity { length } else { first_capacity(length) }
  bytes = copy @payload[..@sent]
  opening = if length <= capacity { Frame.single(bytes) } else { Frame.first(length, bytes) }
  timed = TimedFrame { time: @earliest, frame: opening }
  @earliest = timed.time + @frame_time
  @history = proof_only(@history + [timed])
  timed
}

// The gap is idle time on the bus, so the piece's own time is added to it.
fn Generator.send_piece(edit self, gap: Micros) -> TimedFrame {
  time = if @last_piece is some(last) {
    max(@earliest, last + gap + @frame_time)
  } else {
    @earliest
  }

  end = min(@sent + capacity, @payload.size)
  timed = TimedFrame { time, frame: :piece((@pieces + 1) % 16, copy @payload[@sent..end]) }
  @sent = end
  @pieces += 1
  @pieces_in_block += 1
  @last_piece = time
  @earliest = time + @frame_time
  @history = proof_only(@history + [timed])
  timed
}

fn Generator.reply(edit self) -> TimedFrame {
  proved require @sent > 0

  (reply, hold) = match @profile.answer(@replies) {
    :grant(grant) => (Reply.proceed(grant), 0)
    :wait(hold) => (Reply.wait, hold)
  }

  timed = TimedFrame { time: @earliest, frame: :reply(reply) }
  @replies += 1
  @grant = if reply is :proceed(grant) { grant } else { none }
  @pieces_in_block = 0
  @earliest = timed.time + max(hold, @frame_time)
  @history = proof_only(@history + [timed])
  timed
}
