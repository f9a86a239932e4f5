// These values come from a separate bit-by-bit program.
expect compute("123456789") == 0x8e4c
expect compute("") == 0xa55a
expect compute(List.filled_by(256, i => u8(i))) == 0x3adb

expect seal("") == [0x5a, 0xa5]
expect not passes([]) and not passes([0x5a])

test "a sealed payload passes, but not with a zero byte added" (payload: List<u8>) {
  var bytes = seal(payload)
  expect passes(bytes)
  bytes.push(0)
  expect not passes(bytes)
}

test "a payload can be checked in two pieces" (first: List<u8>, second: List<u8>) {
  register = advance(advance(first_register, first), second)
  [.., low, high] = seal(first + second) else panic("it has a check")
  expect matches(register, low, high)
  expect not matches(register, low ^ 1, high) and not matches(register, low, high ^ 1)
}

fn flip(edit bytes: [u8], bit: Size) { bytes[bit / 8] ^= u8(1) << (bit % 8) }

test "one, two or three flipped bits are caught" {
  var bytes = seal("link")
  for a in 0..48 {
    flip(edit bytes, a)
    expect not passes(bytes)
    for b in 0..a {
      flip(edit bytes, b)
      expect not passes(bytes)
      for c in 0..b {
        flip(edit bytes, c)
        expect not passes(bytes)
        flip(edit bytes, c)
      }

      flip(edit bytes, b)
    }

    flip(edit bytes, a)
  }
}

test "any odd number of flipped bits is caught" (
  payload: List<u8>,
  first: u16,
  pairs: [(u16, u16)],
) {
  var bytes = seal(payload)
  size = 8 * bytes.size
  flip(edit bytes, first % size)
  for (a, b) in pairs {
    flip(edit bytes, a % size)
    flip(edit bytes, b % size)
  }

  expect not passes(bytes)
}

test "flipped bits are caught if they lie within 16 in a row" (
  payload: List<u8>,
  at: u16,
  mask: u16,
) {
  var bytes = seal(payload)
  from = at % (8 * bytes.size - 15)
  for i in 0..16 {
    if (mask >> i) & 1 == 1 { flip(edit bytes, from + i) }
  }

  expect passes(bytes) == (mask == 0)
}

test "the polynomial's own 17 bits are a burst that passes" {
  var bytes = seal("link")
  for i in [0, 2, 3, 5, 6, 8, 10, 11, 12, 13, 15, 16] { flip(edit bytes, 5 + i) }
  expect passes(bytes)
}

test "two flipped bits are caught at every distance but 32,767, in the shortest frame that has it" {
  var bytes = seal(List.filled_by(4094, i => u8.wrap(i * 73 + 41)))
  flip(edit bytes, 0)
  for distance in 1..8 * bytes.size {
    flip(edit bytes, distance)
    expect passes(bytes) == (distance == 32_767)
    flip(edit bytes, distance)
  }
}

// The two-byte starts after which this byte leaves the register as it was.
fn blind_starts(byte: u8) -> List<List<u8>> {
  var starts = List<List<u8>>()
  for value in 0..=0xffff {
    start = u16(value).be_bytes()
    register = advance(first_register, start)
    if advance(register, [byte]) == register { starts.push(copy start[..]) }
  }

  starts
}

expect blind_starts(0x00) == [[0x24, 0x6b], [0xff, 0xff]]
expect blind_starts(0xff) == [[0x6d, 0xe7], [0xb6, 0x73]]

test "a byte can go unnoticed just if it has an even number of ones, and never as the first" {
  changes = List.filled_by(256, byte => advance(0, [u8(byte)]))
  var starts = List.filled(256, 0)
  for register in 0..=0xffff {
    // The CRC is linear, so a byte goes unnoticed if its own change cancels the register's.
    change = advance(u32(register), [0]) ^ u32(register)
    if changes.find(change) is some(byte) { starts[byte] += 1 }
  }

  for byte in 0..256 {
    expect starts[byte] == if u8(byte).count_ones() % 2 == 0 { 2 } else { 0 }
    expect advance(first_register, [u8(byte)]) != first_register
  }
}
