import ./fixtures { bytes_of }

test "decodes each kind of frame" {
  expect decode(bytes_of("0322F190AAAAAAAA")) == :single([0x22, 0xF1, 0x90])
  expect decode(bytes_of("1014010203040506")) == :first(20, [1, 2, 3, 4, 5, 6])
  expect decode(bytes_of("1FFF010203040506")) == :first(4095, [1, 2, 3, 4, 5, 6])
  expect decode(bytes_of("1000000010000102")) == :first(4096, [1, 2])
  expect decode(bytes_of("1000FFFFFFFF0102")) == :first(0xFFFF_FFFF, [1, 2])
  expect decode(bytes_of("2F0102")) == :piece(15, [1, 2])
  expect decode(bytes_of("300814")) == :reply(:proceed(Grant { block_size: 8, gap_code: 20 }))
  expect decode(bytes_of("310000")) == :reply(:wait)
  expect decode(bytes_of("320000AAAAAAAAAA")) == :reply(:overflow)
}

test "says why bytes aren't a frame" {
  expect decode([]) fails :empty
  expect decode(bytes_of("40")) fails :unknown_kind
  expect decode(bytes_of(each("00AA", "030102", "0801020304050607"))) fails :single_length
  expect decode(bytes_of("10140102030405")) fails :short_first
  expect decode(bytes_of(each("1007010203040506", "100000000FFF0102"))) fails :first_length
  expect decode(bytes_of("3008")) fails :short_reply
  expect decode(bytes_of("330000")) fails :unknown_status
}

test "a gap is in milliseconds or in hundreds of microseconds, and a reserved one is 127 ms" {
  (gap_code, micros, is_reserved) = each(
    (0x00, 0, false),
    (0x01, 1000, false),
    (0x7F, 127_000, false),
    (0x80, 127_000, true),
    (0xF0, 127_000, true),
    (0xF1, 100, false),
    (0xF9, 900, false),
    (0xFA, 127_000, true),
  )

  grant = Grant { block_size: 0, gap_code: u8(gap_code) }
  expect grant.gap() == micros and grant.has_reserved_gap() == is_reserved
}

test "all 256 codes have the standard's gaps, counted off in order" {
  var gaps = List<Int?>()
  for millis in 0..=127 { gaps.push((millis * 1ms).micros()) }
  for _ in 0x80..=0xF0 { gaps.push(none) }
  for micros in 100..=900 by 100 { gaps.push(micros) }
  for _ in 0xFA..=0xFF { gaps.push(none) }
  expect gaps.size == 256

  for code, listed in gaps {
    grant = Grant { block_size: 0, gap_code: u8(code) }
    expect grant.gap() == (listed else 127_000) and grant.has_reserved_gap() == (listed is none)
  }
}

test "encodes with padding or without" {
  expect Frame.reply(:overflow).encode(none) == bytes_of("320000")
  expect Frame.single([0x3E, 0]).encode(0xCC) == bytes_of("023E00CCCCCCCCCC")
  expect Frame.piece(1, [9]).encode(none) == bytes_of("2109")
  expect Frame.first(4096, [1, 2]).encode(none) == bytes_of("1000000010000102")
}

test "any bytes are refused, or decode to a well-formed frame" (data: Data) {
  frame = decode(data) catch _ { return }
  expect frame.is_well_formed()
}
