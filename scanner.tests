fn marks(stream: Bits) -> List<Size> {
  var found = List<Size>(), from: Size = 0
  while next_mark(stream, from) is some(mark) {
    found.push(mark)
    from = mark + 1
  }

  found
}

expect marks(Bits.parse("")) == []
expect marks(Bits.parse("01111110")) == [0]
expect marks(Bits.parse("01111111 1111111")) == [0]
expect marks(Bits.parse("0111111 0111111 0")) == [0, 7]  // Flags can share a zero.
expect marks(Bits.parse("1111110 0111110")) == []
expect marks(Bits.parse("00 0111111")) == []  // Its last bit hasn't come yet.

test "a flag is found at every place in a word" {
  at = each(0..130)
  stream = Bits.parse("{each("0", "1").repeat(at)} 01111110")
  expect marks(stream) == [at]
  expect plain_next_mark(stream, 0) == at
}

test "both scanners find the marks that a text search does" (runs: List<u8>, start: u16) {
  text = runs.map(run => "1".repeat(run % 9) + "0".repeat(1 + run / 32)).join("")
  stream = Bits.parse(text)
  from = start % (stream.size + 1)
  expected = text[from..].find_bytes("0111111").map(at => from + at)
  whole = if expected is some(at) and at + 8 <= text.size { expected } else { none }
  expect next_mark(stream, from) == whole
  expect plain_next_mark(stream, from) == whole
}
