// Joins the pieces of one long message.

import ./frame { Chunk, Length, PieceNumber, capacity, first_capacity }

pub type Assembly {
  pub readonly length: Length,
  pub readonly payload: List<u8>,
  pub readonly pieces: Size = 0,
}
  // Every piece but the last is full, and nothing is kept beyond the announced length.
  claim @payload.size == min(@length, first_capacity(@length) + capacity * @pieces)

// The payload grows as pieces arrive, since a first frame can announce 4 GiB that never come.
pub fn Assembly.new(length: Length, bytes: Chunk) -> Assembly {
  require bytes.size == first_capacity(length)

  Assembly { length, payload: bytes }
}

pub fn Assembly.is_complete(self) -> Bool { @payload.size == @length }

// Pieces are numbered from 1, and 15 is followed by 0.
pub fn Assembly.next_number(self) -> PieceNumber { (@pieces + 1) % 16 }

// How many bytes of the next piece are payload. Any after those are padding.
pub fn Assembly.next_size(self) -> Size { min(capacity, @length - @payload.size) }

pub type Misfit = wrong_number(expected: PieceNumber, found: PieceNumber) | short(needed: Size)

pub fn Assembly.add(edit self, number: PieceNumber, bytes: Chunk) {
  require not @is_complete()

  claim fails == (number != (old @pieces + 1) % 16 or bytes.size < (old self).next_size())
  claim if fails { self == old self }
  claim if succeeds {
    @length == old @length
      and @pieces == old @pieces + 1
      and @payload == old @payload + bytes[..min(7, @length - old @payload.size)]
  }

  if number != @next_number() { fail Misfit.wrong_number(@next_number(), number) }
  needed = @next_size()
  if bytes.size < needed { fail Misfit.short(needed) }
  @payload.extend(bytes[..needed])
  @pieces += 1
}

pub fn Assembly.into_payload(take self) -> List<u8> {
  require @is_complete()

  Assembly { payload, .. } = take self
  payload
}
