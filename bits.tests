fn from_list(list: [Bool]) -> Bits {
  var bits = Bits.new()
  for bit in list { bits.push(bit) }
  bits
}

expect "{Bits.of([0x01, 0xc0])}" == "1000000000000011"
expect Bits.parse("1000 0000\n011").bytes == [0x01, 0x06]
expect Bits.parse("").size == 0
expect Bits.parse("01x") fails NotABit { position: 2 }
expect "{NotABit { position: 2 }}" == "the character at byte 2 isn't 0, 1 or white space"

test "bits read back as they were pushed, and as text" (list: List<Bool>) {
  bits = from_list(list)
  expect List.filled_by(bits.size, i => bits.at(i)) == list
  expect Bits.parse("{bits}") == bits
}

test "a run that's cut anywhere and joined again is unchanged" {
  bits = Bits.of(List.filled_by(20, i => u8.wrap(i * 73 + 41)))
  cut = each(0..=160)
  var whole = bits.slice(0, cut)
  expect "{whole}" == "{bits}"[..cut]
  whole.extend(bits.slice(cut, 160))
  expect whole == bits
}
