// The four kinds of ISO-TP frame, and their layout in the eight data bytes of a CAN frame.

pub const frame_size = 8

// How many bytes of payload fit in a single frame, and in a piece.
pub const capacity = 7

// The longest message that a first frame can announce without the 32-bit escape.
const max_short_length = 4095

// The longest message that it can announce with the escape.
pub const max_length = 0xFFFF_FFFF

// How long the standard lets either side keep the other waiting, in microseconds.
pub const standard_timeout = 1_000_000

// The longest gap that a reply can ask for, in microseconds.
pub const longest_gap = 127_000

pub type Micros = Int where 0 <= it
pub type Data = List<u8> where it.size <= frame_size
pub type Chunk = List<u8> where it.size <= capacity

// The length of a message that doesn't fit in a single frame.
pub type Length = Int where capacity < it <= max_length
pub type PieceNumber = Int where 0 <= it <= 15

// The receiver's permission to send a block of pieces. A block size of 0 allows all the rest.
pub data Grant { block_size: u8, gap_code: u8 }

pub type Reply = proceed(Grant) | wait | overflow

pub type Frame =
  | single(Chunk)
  | first(Length, Chunk)
  | piece(PieceNumber, Chunk)  // Only the announced length tells a piece's payload from padding.
  | reply(Reply)

// As in a log, the time is when the frame ends.
pub data TimedFrame { time: Micros, frame: Frame }

// Why some bytes aren't a frame. A bad reply comes from a receiver, and the others from a sender.
pub table Defect | is_reply: Bool | description: Str {
  empty          | false          | "a frame with no data"
  unknown_kind   | false          | "a frame of an unknown kind"
  single_length  | false          | "a single frame whose length is 0 or more than it holds"
  short_first    | false          | "a first frame of fewer than 8 bytes"
  first_length   | false          | "a first frame whose length belongs in a shorter form"
  short_reply    | true           | "a reply of fewer than 3 bytes"
  unknown_status | true           | "a reply with an unknown status"
}

// The standard's table of gaps, in microseconds: 0 to 127 ms, and 100 to 900 us from code 241 on.
// The other codes are reserved.
pub spec fn listed_gap(code: Int) -> Int? {
  if code <= 127 { code * 1000 } else if 241 <= code <= 249 { (code - 240) * 100 } else { none }
}

// What claims mean by a grant's gap. They don't rest on `Grant.gap`, which both commands call.
pub spec fn required_gap(grant: Grant) -> Int { listed_gap(grant.gap_code) else 127_000 }

pub fn Grant.has_reserved_gap(self) -> Bool {
  claim result == (listed_gap(@gap_code) is none)

  @gap_code is not (0..=0x7F | 0xF1..=0xF9)
}

// The minimum time between pieces. The standard has a sender treat a reserved code as 127 ms.
pub fn Grant.gap(self) -> Micros {
  claim result == required_gap(self)

  match @gap_code {
    0..=0x7F => Int(@gap_code) * 1000
    0xF1..=0xF9 => (Int(@gap_code) - 0xF0) * 100
    else => longest_gap
  }
}

// How many bytes of payload are in the first frame of a message of this length.
pub fn first_capacity(length: Length) -> Size {
  if length <= max_short_length { 6 } else { 2 }
}

// Whether the bytes are meant as a reply, even a malformed one.
pub fn is_reply(data: Data) -> Bool { data is [0x30..=0x3F, ..] }

// The length in the eight bytes of a first frame: 12 bits, or if those are 0, the next 32.
spec fn announced_length(data: [u8]) -> Int {
  short = (data[0] - 0x10) * 256 + data[1]
  if short > 0 { short } else { big_endian(data[2..6]) }
}

// Whether the standard allows a frame to have these bytes.
spec fn is_legal(data: [u8]) -> Bool {
  header = data.first() else return false
  match header {
    0x01..=0x07 => data.size > header
    0x10..=0x1F => data.size == 8
      and announced_length(data) > if header == 0x10 and data[1] == 0 { 4095 } else { 7 }
    0x20..=0x2F => true
    0x30..=0x32 => data.size >= 3
    else => false
  }
}

pub fn decode(data: Data) -> Frame {
  // Nobody is blamed for a legal frame, and a bad reply is never taken for a sender's bad frame.
  claim succeeds == is_legal(data)
  claim if fails defect { defect.is_reply == is_reply(data) }
  claim if succeeds {
    (result is :reply(_)) == is_reply(data) and result.is_well_formed()
  }

  claim if succeeds {
    match result {
      :single(_) => data[0] <= 0x07
      :first(length, _) => data[0] is 0x10..=0x1F and length == announced_length(data)
      :piece(_, _) => data[0] is 0x20..=0x2F
      :reply(:proceed(grant)) => data[..3] == [0x30, grant.block_size, grant.gap_code]
      :reply(:wait) => data[0] == 0x31
      :reply(:overflow) => data[0] == 0x32
    }
  }

  // A single frame's payload is the bytes that it announces, and none of those after them.
  claim if succeeds and result is :single(payload) { payload == data[1..1 + Int(data[0])] }
  claim if succeeds and result is :first(length, bytes) {
    bytes == data[frame_size - first_capacity(length)..]
  }

  claim if succeeds and result is :piece(number, bytes) {
    data[0] == 0x20 + number and bytes == data[1..]
  }

  header = data.first() else fail Defect.empty
  low = Int(header % 16)
  match header / 16 {
    0 => {
      if low == 0 or low >= data.size { fail Defect.single_length }
      :single(copy data[1..1 + low])
    }
    1 => decode_first(data)
    2 => :piece(low, copy data[1..])
    3 => :reply(decode_reply(data))
    else => fail Defect.unknown_kind
  }
}

fn decode_first(data: Data) -> Frame {
  if data.size < frame_size { fail Defect.short_first }
  short_length = Int(data[0] % 16) * 256 + data[1]
  if short_length != 0 {
    length = Length.of(short_length) else fail Defect.first_length
    return :first(length, copy data[2..])
  }

  long_length = data.be32(2) else panic("a first frame has eight bytes")
  if long_length <= max_short_length { fail Defect.first_length }
  :first(long_length, copy data[6..])
}

fn decode_reply(data: Data) -> Reply {
  if data.size < 3 { fail Defect.short_reply }
  match data[0] % 16 {
    0 => :proceed(Grant { block_size: data[1], gap_code: data[2] })
    1 => :wait
    2 => :overflow
    else => fail Defect.unknown_status
  }
}

pub fn Frame.begins_message(self) -> Bool { self is :single(_) | :first(_, _) }

// Whether the frame's bytes are as many as its kind calls for.
pub fn Frame.is_well_formed(self) -> Bool {
  match self {
    :single(payload) => payload.size > 0
    :first(length, bytes) => bytes.size == first_capacity(length)
    :piece(_, _) | :reply(_) => true
  }
}

// Lays the frame out in eight bytes, or with no padding, in as few as it needs.
pub fn Frame.encode(self, padding: u8?) -> Data {
  require @is_well_formed()

  var data = List<u8>()
  match self {
    :single(payload) => {
      data.push(u8(payload.size))
      data.extend(payload)
    }
    :first(length, bytes) => {
      if length <= max_short_length {
        data.extend([u8(0x10 + length / 256), u8(length % 256)])
      } else {
        data.extend([0x10, 0])
        data.put_be32(u32(length))
      }

      data.extend(bytes)
    }
    :piece(number, bytes) => {
      data.push(u8(0x20 + number))
      data.extend(bytes)
    }
    :reply(:proceed(grant)) => data.extend([0x30, grant.block_size, grant.gap_code])
    :reply(:wait) => data.extend([0x31, 0, 0])
    :reply(:overflow) => data.extend([0x32, 0, 0])
  }

  if padding is some(byte) { data.grow_to(frame_size, byte) }
  data
}

// A frame reads back as it was written, except that a short piece has its padding after its bytes.
pub fn reads_back(frame: Frame, padding: u8?) -> Bool {
  require frame.is_well_formed()
  claim succeeds and result

  decoded = decode(frame.encode(padding))
  :piece(number, bytes) = frame else return decoded == frame
  decoded is :piece(read_number, read_bytes)
    and read_number == number
    and read_bytes.starts_with(bytes)
}
