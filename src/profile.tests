test "the answers come in order, and the last one repeats" {
  profile = Profile.read("8:5ms,wait:100ms,0:500us") else panic("not a profile")
  expect profile.answer(0) == :grant(Grant { block_size: 8, gap_code: 5 })
  expect profile.answer(1) == :wait(100_000)
  expect profile.answer(each(2, 3, 1000)) == :grant(Grant { block_size: 0, gap_code: 0xF5 })
}

test "every gap that a reply can express reads back as it's printed" {
  for gap_code in 0..=255 {
    last = Grant { block_size: 255, gap_code: u8(gap_code) }
    if last.has_reserved_gap() { continue }
    profile = Profile { opening: [:wait(1_000_000), :wait(1)], last }
    expect Profile.read("{profile}") == profile
  }
}

test "a profile that a receiver couldn't follow is refused" {
  expect Profile.read(each("", "8", "8:", "8:5", "8:5ms,", ":5ms", "-1:5ms", "256:5ms")) is none
  expect Profile.read(each("8:128ms", "8:150us", "8:1100us", "8:9223372036854775807ms")) is none
  expect Profile.read(each("wait:1ms", "8:5ms,wait:1ms", "wait:1001ms,8:5ms")) is none
}
