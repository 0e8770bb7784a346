test "a block is used up piece by piece, and a size of 0 never is" (block_size: u8) {
  var pacing = Pacing()
  expect pacing.awaits_reply()
  pacing.apply(Grant { block_size, gap_code: 0 })
  for sent in 0..300 {
    expect pacing.awaits_reply() == (block_size > 0 and sent >= block_size)
    pacing.count_piece(sent)
  }
}

test "a gap is short by even one microsecond, unless the tolerance covers it" {
  var pacing = Pacing()
  pacing.apply(Grant { block_size: 0, gap_code: 5 })
  expect pacing.short_gap(0, 0) is none
  pacing.count_piece(1000)
  expect pacing.short_gap(6000, 0) is none
  expect pacing.short_gap(5999, 0) == 4999
  expect pacing.short_gap(5900, 100) is none
  expect pacing.short_gap(5899, 100) == 4899
}
