// Produces both sides of a correct transfer, one frame at a time.
//
// It keeps its own count of blocks and gaps, and shares none of that with the checker, so that each
// is a test of the other.

import ./frame { Frame, Grant, Micros, capacity, first_capacity, standard_timeout }
import ./profile { Profile }

pub type Payload = List<u8> where 1 <= it.size <= 0xFFFF_FFFF

// How long one frame takes on the bus. With the longest gap, it still has to be within the timeout.
pub type FrameTime = Int where 1 <= it <= standard_timeout - 127_000

// As in a log, the time is when the frame ends.
pub data TimedFrame { time: Micros, frame: Frame }

pub type Generator {
  pub readonly payload: Payload,
  pub readonly frame_time: FrameTime,
  profile: Profile,
  earliest: Micros,  // When the next frame can end, if there is no gap to keep.
  sent: Size = 0,
  pieces: Size = 0,
  replies: Size = 0,
  grant: Grant? = none,  // The latest reply, if it was a grant.
  pieces_in_block: Size = 0,
  last_piece: Micros? = none,
}

pub fn Generator.new(
  take payload: Payload,
  take profile: Profile,
  start: Micros,
  frame_time: FrameTime,
) -> Generator {
  Generator { payload, profile, frame_time, earliest: start }
}

pub fn Generator.next(edit self) -> TimedFrame? {
  if @sent == @payload.size { return none }
  if @sent == 0 { return @open() }
  if @grant is some(grant) and (grant.block_size == 0 or @pieces_in_block < grant.block_size) {
    return @send_piece(grant.gap())
  }

  @reply()
}

pub Generator is Iterator {
  fn next(edit self) -> TimedFrame? { @next() }
}

fn Generator.open(edit self) -> TimedFrame {
  time = @earliest
  @earliest = time + @frame_time
  length = @payload.size
  if length <= capacity {
    @sent = length
    return TimedFrame { time, frame: :single(@payload) }
  }

  @sent = first_capacity(length)
  TimedFrame { time, frame: :first(length, copy @payload[..@sent]) }
}

// The gap is idle time on the bus, so the piece's own time is added to it.
fn Generator.send_piece(edit self, gap: Micros) -> TimedFrame {
  time = if @last_piece is some(last) {
    max(@earliest, last + gap + @frame_time)
  } else {
    @earliest
  }

  end = min(@sent + capacity, @payload.size)
  piece = Frame.piece((@pieces + 1) % 16, copy @payload[@sent..end])
  @sent = end
  @pieces += 1
  @pieces_in_block += 1
  @last_piece = time
  @earliest = time + @frame_time
  TimedFrame { time, frame: piece }
}

fn Generator.reply(edit self) -> TimedFrame {
  time = @earliest
  answer = @profile.answer(@replies)
  @replies += 1
  @pieces_in_block = 0
  match answer {
    :grant(grant) => {
      @grant = grant
      @earliest = time + @frame_time
      TimedFrame { time, frame: :reply(:proceed(grant)) }
    }
    :wait(hold) => {
      @grant = none
      @earliest = time + max(hold, @frame_time)
      TimedFrame { time, frame: :reply(:wait) }
    }
  }
}
