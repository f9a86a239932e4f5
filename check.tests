// These values come from a separate bit-by-bit program.
expect compute("123456789") == 0x8e4c
expect compute("") == 0xa55a
expect compute(List.filled_by(256, i => u8(i))) == 0x3adb

expect seal("") == [0x5a, 0xa5]
expect not passes([]) and not passes([0x5a])

test "a sealed payload passes, but not with a zero byte added" (payload: List<u8>) {
  var bytes = seal(payload)
  expect passes(bytes)
  bytes.push(0)
  expect not passes(bytes)
}

fn flip(edit bytes: [u8], bit: Size) { bytes[bit / 8] ^= u8(1) << (bit % 8) }

test "one, two or three flipped bits are caught" {
  var bytes = seal("link")
  for a in 0..48 {
    flip(edit bytes, a)
    expect not passes(bytes)
    for b in 0..a {
      flip(edit bytes, b)
      expect not passes(bytes)
      for c in 0..b {
        flip(edit bytes, c)
        expect not passes(bytes)
        flip(edit bytes, c)
      }

      flip(edit bytes, b)
    }

    flip(edit bytes, a)
  }
}
