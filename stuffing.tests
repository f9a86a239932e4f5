fn stuffed_text(text: Str) -> Text { "{stuff(Bits.parse(text))}" }

fn unstuffed_text(text: Str) -> Text {
  wire = Bits.parse(text)
  "{unstuff(wire, 0, wire.size)}"
}

expect stuffed_text("") == ""
expect stuffed_text("11110") == "11110"
expect stuffed_text("11111") == "111110"
expect stuffed_text("01111110") == "011111010"
expect stuffed_text("11111 11111 0") == "1111101111100"

expect unstuffed_text("1111100") == "111110"
expect unstuffed_text("11111") == "11111"

test "padding is found at every place in a word" {
  zeros = "0".repeat(each(0..130))
  expect unstuffed_text("{zeros} 111110 111110 1") == "{zeros}11111111111"
}

test "ones before the range don't make its zero padding" {
  expect "{unstuff(Bits.parse("11111 0 1"), 1, 7)}" == "111101"
}

// These bytes are mostly ones, so they need plenty of padding.
test "unstuffing undoes stuffing" (pairs: List<(u8, u8)>) {
  data = Bits.of(pairs.map(((a, b)) => a | ~b))
  wire = stuff(data)
  expect not "{wire}".contains("111111")
  expect unstuff(wire, 0, wire.size) == data
}
