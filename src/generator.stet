// Produces both sides of a correct transfer, one frame at a time.
//
// It keeps its own count of blocks and gaps, and shares none of that with the checker, so that each
// is a test of the other.

import ./agreement {
  allows, announced, carried, due_number, has_room, keeps_gap, last_piece_time, latest_gap,
  latest_grant, piece_count, pieces_since_grant,
}
import ./channel { Limits }
import ./frame {
  Frame, Grant, Micros, Reply, TimedFrame, capacity, first_capacity, longest_gap, max_length,
  standard_timeout,
}
import ./profile { Answer, Profile }

pub type Payload = List<u8> where 1 <= it.size <= max_length

// How long one frame takes on the bus. With the longest gap, it still has to be within the timeout.
pub type FrameTime = Int where 1 <= it <= standard_timeout - longest_gap

// The step of a replay rig's clock. Times are whole microseconds, so a tick of 1 moves nothing. The
// timeout is a whole number of ticks, so a frame that was in time still is when it's put off.
pub type Tick = Int where 1 <= it <= 100_000 and standard_timeout % it == 0

pub type Generator {
  pub readonly payload: read Payload,
  pub readonly frame_time: FrameTime,
  pub readonly tick: Tick,
  profile: Profile,
  earliest: Micros,  // When the next frame can end, if there is no gap or tick to keep.
  sent: Size = 0,
  pieces: Size = 0,
  replies: Size = 0,
  grant: Grant? = none,  // The latest reply, if it was a grant.
  pieces_in_block: Size = 0,
  last_piece: Micros? = none,
  pub readonly history: ProofOnly<List<TimedFrame>> = proof_only([]),  // The frames so far.
}
  claim @sent <= @payload.size and carried(@history) == @payload[..@sent]
  claim @pieces == piece_count(@history) and @replies == reply_count(@history)
  claim if @grant is none { not has_room(@history) }
  claim if @grant is not none {
    @grant == latest_grant(@history) and @pieces_in_block == pieces_since_grant(@history)
  }
  claim @last_piece == last_piece_time(@history)
  claim (@sent == 0) == @history.is_empty()
  claim if 0 < @sent < @payload.size { announced(@history) == @payload.size }
  claim if @history.last() is some(last) { @earliest >= last.time + @frame_time }
  claim if @history.last() is some(last) { last.time % @tick == 0 }
  claim every timed in @history { timed.time < @earliest }
  claim if @history.last() is some(last) and @last_piece is some(time) { time <= last.time }
  claim if @history.last() is some(last) {
    @earliest - last.time <= if has_room(@history) { @frame_time } else { standard_timeout }
  }

spec fn reply_count(frames: [TimedFrame]) -> Int { frames.count(timed => timed.frame is :reply(_)) }

// The profile's answers come in order, and the last one repeats.
spec fn due_answer(profile: Profile, frames: [TimedFrame]) -> Answer {
  given = reply_count(frames)
  if given < profile.opening.size { profile.opening[given] } else { :grant(profile.last) }
}

spec fn is_first_tick_from(due: Int, time: Int, tick: Tick) -> Bool {
  time % tick == 0 and time - tick < due <= time
}

pub fn Generator.new(
  payload: Payload,
  take profile: Profile,
  start: Micros,
  frame_time: FrameTime,
  tick: Tick = 1,
) -> Generator {
  claim result.payload == payload and result.profile == profile and result.history.is_empty()
  claim result.earliest == start and result.frame_time == frame_time and result.tick == tick

  Generator { payload, profile, frame_time, tick, earliest: start }
}

pub fn Generator.next(edit self) -> TimedFrame? {
  spec before = old @history
  claim @history == if result is some(timed) { before + [timed] } else { before }
  claim @payload == old @payload and @profile == old @profile and @frame_time == old @frame_time
  claim @tick == old @tick

  // Every piece respects the latest block size and minimum gap, and has the next number.
  claim if result is some(timed) and timed.frame is :piece(number, _) {
    has_room(before)
      and keeps_gap(before, timed.time - @frame_time)  // The bus is idle for all of the gap.
      and number == due_number(before)
  }

  // Every frame keeps the whole agreement, timeouts included. So a single frame is only ever a
  // whole message, and a payload goes in one just if it fits.
  claim if result is some(timed) {
    allows(before, timed, Limits { timeout: standard_timeout, tolerance: 0 })
  }

  claim if result is some(timed) and before.is_empty() {
    (timed.frame is :single(_)) == (@payload.size <= 7)
  }

  claim if result is some(timed) and timed.frame is :single(bytes) { bytes == @payload }

  // No two frames are on the bus at once.
  claim if result is some(timed) and before.last() is some(last) {
    timed.time >= last.time + @frame_time
  }

  // The rig can play every frame: it's on a tick, and a later one than any frame before it.
  claim if result is some(timed) {
    timed.time % @tick == 0 and every earlier in before { earlier.time < timed.time }
  }

  // Each reply is the profile's next answer, and a wait is held for as long as the profile says.
  claim if result is some(timed) and timed.frame is :reply(reply) {
    match due_answer(@profile, before) {
      :grant(grant) => reply == :proceed(grant) and @earliest == timed.time + @frame_time
      :wait(hold) => reply is :wait and @earliest == timed.time + max(hold, @frame_time)
    }
  }

  // No frame dawdles: each takes the first tick that it can, which for a piece is after its gap.
  claim if result is some(timed) {
    if timed.frame is :piece(_, _) and last_piece_time(before) is some(previous) {
      after_gap = previous + latest_gap(before) + @frame_time
      is_first_tick_from(max(old @earliest, after_gap), timed.time, @tick)
    } else {
      is_first_tick_from(old @earliest, timed.time, @tick)
    }
  }

  claim if result is some(timed) and timed.frame is not :reply(_) {
    @earliest == timed.time + @frame_time
  }

  // The frames end just when they have carried the payload, whose true length they announced.
  claim (result is none) == (carried(before) == @payload)
  claim if result is some(timed) and timed.frame is :first(length, _) {
    before.is_empty() and length == @payload.size
  }

  // Only the last piece can be short, so padding never lands in the middle of the payload.
  claim if result is some(timed) and timed.frame is :piece(_, bytes) {
    bytes.size == 7 or carried(@history) == @payload
  }

  claim if result is some(timed) { timed.frame.is_well_formed() }

  if @sent == @payload.size { return none }
  if @sent == 0 { return @open() }
  if @grant is some(grant) and (grant.block_size == 0 or @pieces_in_block < grant.block_size) {
    return @send_piece(grant.gap())
  }

  @reply()
}

pub Generator is Iterator {
  fn next(edit self) -> TimedFrame? { @next() }
}

fn Generator.open(edit self) -> TimedFrame {
  proved require @sent == 0

  length = @payload.size
  @sent = if length <= capacity { length } else { first_capacity(length) }
  bytes = copy @payload[..@sent]
  opening = if length <= capacity { Frame.single(bytes) } else { Frame.first(length, bytes) }
  timed = TimedFrame { time: @earliest.round_up(@tick), frame: opening }
  @earliest = timed.time + @frame_time
  @history = proof_only(@history + [timed])
  timed
}

// The gap is idle time on the bus, so the piece's own time is added to it.
fn Generator.send_piece(edit self, gap: Micros) -> TimedFrame {
  proved require @sent > 0

  due = if @last_piece is some(last) { max(@earliest, last + gap + @frame_time) } else { @earliest }

  time = due.round_up(@tick)
  end = min(@sent + capacity, @payload.size)
  timed = TimedFrame { time, frame: :piece((@pieces + 1) % 16, copy @payload[@sent..end]) }
  @sent = end
  @pieces += 1
  @pieces_in_block += 1
  @last_piece = time
  @earliest = time + @frame_time
  @history = proof_only(@history + [timed])
  timed
}

fn Generator.reply(edit self) -> TimedFrame {
  proved require @sent > 0 and not has_room(@history)

  (reply, hold) = match @profile.answer(@replies) {
    :grant(grant) => (Reply.proceed(grant), 0)
    :wait(hold) => (Reply.wait, hold)
  }

  timed = TimedFrame { time: @earliest.round_up(@tick), frame: :reply(reply) }
  @replies += 1
  @grant = if reply is :proceed(grant) { grant } else { none }
  @pieces_in_block = 0
  @earliest = timed.time + max(hold, @frame_time)
  @history = proof_only(@history + [timed])
  timed
}

// Whether both are at the same place in the same transfer, and this one is no sooner.
spec fn Generator.trails(self, other: Generator) -> Bool {
  @payload == other.payload
    and @profile == other.profile
    and @frame_time == other.frame_time
    and @sent == other.sent
    and @pieces == other.pieces
    and @replies == other.replies
    and @grant == other.grant
    and @pieces_in_block == other.pieces_in_block
    and @earliest >= other.earliest
    and if other.last_piece is some(sooner) {
      @last_piece is some(later) and later >= sooner
    } else {
      @last_piece is none
    }
}

// A tick changes no frame, drops or adds none, keeps their order, and brings none forward. Nothing
// calls this. It's here to be proved, since a claim can't call `next`.
pub fn a_tick_only_puts_frames_off(
  payload: Payload,
  profile: Profile,
  start: Micros,
  frame_time: FrameTime,
  tick: Tick,
) -> Bool {
  claim result

  var plain = Generator(payload, profile, start, frame_time)
  var ticked = Generator(payload, profile, start, frame_time, tick)
  loop {
    invariant ticked.trails(plain) and plain.tick == 1

    sooner = plain.next() else return ticked.next() is none
    later = ticked.next() else return false
    if later.frame != sooner.frame or later.time < sooner.time { return false }
  }
}
