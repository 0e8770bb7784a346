import codec

// Each frame is its time in microseconds and its bytes, for the payload 1, 2, 3 and so on.
fn frames_for(
  size: Size,
  profile_text: Str,
  frame_time: FrameTime = 500,
  tick: Tick = 1,
) -> List<Text> {
  payload = List.filled_by(size, i => u8((i + 1) % 256))
  receiver = Profile.read(profile_text) else panic("not a profile")
  var frames = List<Text>()
  for timed in Generator(payload, receiver, 0, frame_time, tick) {
    frames.push("{timed.time} {codec.hex(timed.frame.encode(none))}")
  }

  frames
}

test "up to seven bytes go in a single frame, with no reply" {
  expect frames_for(1, "1:5ms") == ["0 0101"]
  expect frames_for(7, "1:5ms") == ["0 0701020304050607"]
  expect frames_for(8, "1:5ms") == ["0 1008010203040506", "500 300105", "1000 210708"]
}

test "the pieces follow each change of block size and gap" {
  expect frames_for(40, "2:5ms,wait:2ms,1:20ms,0:100us") == [
    "0 1028010203040506",
    "500 300205",
    "1000 210708090a0b0c0d",
    "6500 220e0f1011121314",
    "7000 310000",
    "9000 300114",
    "27000 2315161718191a1b",
    "27500 3000f1",
    "28000 241c1d1e1f202122",
    "28600 25232425262728",
  ]
}

test "no reply follows a last piece that ends a block" {
  expect frames_for(20, "2:0ms").last() == "1500 220e0f1011121314"
}

test "a message of more than 4095 bytes has a 32-bit length, and piece numbers wrap" {
  expect frames_for(4095, "0:0ms")[0] == "0 1fff010203040506"
  long = frames_for(4096, "0:0ms")
  expect long[0] == "0 1000000010000102"
  expect long[17] == "8500 206c6d6e6f707172"
  expect long.size == 2 + 585
}

fn times_for(size: Size, profile_text: Str, frame_time: FrameTime, tick: Tick) -> List<Int> {
  frames_for(size, profile_text, frame_time, tick).filter_map(line => line.cut(' ').0.to_int())
}

test "a gap counts from the tick that the last piece was put on" {
  expect times_for(27, "0:5ms", 500, tick: 1) == [0, 500, 1000, 6500, 12_000]
  expect times_for(27, "0:5ms", 500, tick: 2000) == [0, 2000, 4000, 10_000, 16_000]
  expect times_for(27, "0:5ms", 500, tick: 1000) == [0, 1000, 2000, 8000, 14_000]
  expect times_for(20, "1:0ms,1:15ms", 500, tick: 10_000) == [0, 10_000, 20_000, 30_000, 40_000]
}

test "a wait and a frame's own time last in full on a tick" {
  expect times_for(8, "wait:20ms,0:0ms", 500, tick: 10_000) == [0, 10_000, 30_000, 40_000]
  expect times_for(8, "wait:21ms,0:0ms", 500, tick: 10_000) == [0, 10_000, 40_000, 50_000]
  expect times_for(8, "0:0ms", 250, tick: 100) == [0, 300, 600]
}

test "the longest wait, gap and frame time aren't put off beyond the timeout" {
  expect times_for(20, "wait:1000ms,0:127ms", 873_000, tick: 100_000)
    == [0, 900_000, 1_900_000, 2_800_000, 3_800_000]
}

// Every tick is a product of up to six twos and six fives.
type Power = Int where 0 <= it <= 6
data Rig { twos: Power, fives: Power } where 2.pow(twos) * 5.pow(fives) <= 100_000
type PayloadSize = Int where 1 <= it <= 200

// Whether a frame may come at this time. It uses only the frames before it, and the profile's
// waits.
fn may_come(
  time: Int,
  next: Frame,
  earlier: [TimedFrame],
  profile: Profile,
  frame_time: Int,
) -> Bool {
  last = earlier.last() else return true
  if time - last.time < frame_time { return false }

  replies = earlier.count(timed => timed.frame is :reply(_))
  if last.frame is :reply(:wait) and profile.opening[replies - 1] is :wait(hold) {
    return time - last.time >= hold
  }

  piece = earlier.last_where(timed => timed.frame is :piece(_, _)) else return true
  reply = earlier.last_where(timed => timed.frame is :reply(_)) else panic("a piece needs a grant")
  :reply(:proceed(grant)) = reply.frame else panic("only a wait follows a wait")
  next is not :piece(_, _) or time - piece.time >= grant.gap() + frame_time
}

test "each frame is unchanged, and on the first tick that it may come on" (
  size: PayloadSize,
  profile: Profile,
  start: u32,
  frame_time: FrameTime,
  rig: Rig,
) {
  tick = 2.pow(rig.twos) * 5.pow(rig.fives)
  payload = List.filled_by(size, i => u8(i))
  plain = Generator(payload, profile, start, frame_time).list()
  ticked = Generator(payload, profile, start, frame_time, tick).list()
  expect ticked.map(timed => timed.frame) == plain.map(timed => timed.frame)

  for index, timed in ticked {
    (earlier, sooner) = (ticked[..index], timed.time - tick)
    expect timed.time % tick == 0 and timed.time >= plain[index].time
    expect may_come(timed.time, timed.frame, earlier, profile, frame_time)
    expect sooner < plain[index].time
      or not may_come(sooner, timed.frame, earlier, profile, frame_time)
  }
}
