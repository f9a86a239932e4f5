fn stuffed_text(text: Str) -> Text { "{stuff(Bits.parse(text))}" }

fn unstuffed_text(text: Str) -> Text {
  wire = Bits.parse(text)
  "{unstuff(wire, 0, wire.size)}"
}

expect stuffed_text("") == ""
expect stuffed_text("11110") == "11110"
expect stuffed_text("11111") == "111110"
expect stuffed_text("01111110") == "011111010"
expect stuffed_text("11111 11111 0") == "1111101111100"

expect unstuffed_text("1111100") == "111110"
expect unstuffed_text("11111") == "11111"

test "padding is found at every place in a word" {
  zeros = "0".repeat(each(0..130))
  expect unstuffed_text("{zeros} 111110 111110 1") == "{zeros}11111111111"
}

test "ones before the range don't make its zero padding" {
  expect "{unstuff(Bits.parse("11111 0 1"), 1, 7)}" == "111101"
}

// These bytes are mostly ones, so they need plenty of padding.
test "unstuffing undoes stuffing" (pairs: List<(u8, u8)>) {
  data = Bits.of(pairs.map(((a, b)) => a | ~b))
  wire = stuff(data)
  expect not "{wire}".contains("111111")
  expect unstuff(wire, 0, wire.size) == data
}

test "padding is counted at every place in a word, if the range has all of its run" {
  zeros = each(0..130)
  wire = Bits.parse("{"0".repeat(zeros)} 111110 111110 1")
  expect count_padding(wire, 0, wire.size) == 2
  expect count_padding(wire, 0, zeros + 11) == 1
  expect count_padding(wire, zeros + 1, zeros + 12) == 1
}

test "the padding that's counted is what unstuffing takes out" (pairs: List<(u8, u8)>, skip: u8) {
  wire = Bits.of(pairs.map(((a, b)) => a | ~b))
  from = min(Int(skip), wire.size)
  expect count_padding(wire, from, wire.size)
    == wire.size - from - unstuff(wire, from, wire.size).size
}
