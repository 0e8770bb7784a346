// What terms judge of a frame. It's measured without them, so they can change no other finding.

import ./frame { Data, Grant, Micros, frame_size }
import ./terms { Range, Rule }

// The time since the message's latest step, and the gap that the frame has on top of its term.
pub data Delay { elapsed: Int, gap: Micros }

pub type Position = Int where 0 <= it <= frame_size

// A field is none if its terms don't judge the frame.
pub data Conduct {
  delay: Delay?,
  waits: Size?,  // The reply's place in a run of waits, or 0 if it isn't a wait.
  grant: Grant?,
  padding_start: Position,
}

pub type Evidence = time(Int) | number(Int) | bytes(Data)
pub type Ruling = unjudged | kept | broken(Evidence)

pub fn Conduct.judge(self, rule: Rule, data: Data, tolerance: Micros) -> Ruling {
  match rule {
    :delay(longest) => {
      delay = @delay else return :unjudged
      if delay.elapsed > i128(longest) + tolerance + delay.gap {
        return :broken(:time(delay.elapsed))
      }
    }
    :waits(most) => {
      place = @waits else return :unjudged
      if place > most { return :broken(:number(place)) }
    }
    :block(sizes) => {
      grant = @grant else return :unjudged
      if not sizes.has(grant.block_size) { return :broken(:number(grant.block_size)) }
    }
    :gap(gaps) => {
      grant = @grant else return :unjudged
      if not gaps.has(grant.gap()) { return :broken(:time(grant.gap())) }
    }
    :padding(byte) => {
      if data.size < frame_size or data[@padding_start..].any(found => found != byte) {
        return :broken(:bytes(data))
      }
    }
  }

  :kept
}
