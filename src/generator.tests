import codec

// Each frame is its time in microseconds and its bytes, for the payload 1, 2, 3 and so on.
fn frames_for(size: Size, profile_text: Str) -> List<Text> {
  payload = List.filled_by(size, i => u8((i + 1) % 256))
  receiver = Profile.read(profile_text) else panic("not a profile")
  var frames = List<Text>()
  for timed in Generator(payload, receiver, 0, 500) {
    frames.push("{timed.time} {codec.hex(timed.frame.encode(none))}")
  }

  frames
}

test "up to seven bytes go in a single frame, with no reply" {
  expect frames_for(1, "1:5ms") == ["0 0101"]
  expect frames_for(7, "1:5ms") == ["0 0701020304050607"]
  expect frames_for(8, "1:5ms") == ["0 1008010203040506", "500 300105", "1000 210708"]
}

test "the pieces follow each change of block size and gap" {
  expect frames_for(40, "2:5ms,wait:2ms,1:20ms,0:100us") == [
    "0 1028010203040506",
    "500 300205",
    "1000 210708090a0b0c0d",
    "6500 220e0f1011121314",
    "7000 310000",
    "9000 300114",
    "27000 2315161718191a1b",
    "27500 3000f1",
    "28000 241c1d1e1f202122",
    "28600 25232425262728",
  ]
}

test "no reply follows a last piece that ends a block" {
  expect frames_for(20, "2:0ms").last() == "1500 220e0f1011121314"
}

test "a message of more than 4095 bytes has a 32-bit length, and piece numbers wrap" {
  expect frames_for(4095, "0:0ms")[0] == "0 1fff010203040506"
  long = frames_for(4096, "0:0ms")
  expect long[0] == "0 1000000010000102"
  expect long[17] == "8500 206c6d6e6f707172"
  expect long.size == 2 + 585
}
