fn window_of(text: Str) -> Window {
  var window = Window.new()
  window.extend(Bits.parse(text))
  window
}

expect window_of("0111111").first_unscanned() == 0 and window_of("01111110").first_unscanned() == 1

test "a window lets go of whole bytes only" {
  var window = window_of("00000000 11110000 10101010")
  window.drop_before(each(8..16))
  expect window.offset == 8 and window.bits == Bits.parse("11110000 10101010")
}

test "a cut keeps just the bits that could start a mark" {
  var window = window_of("00000000 111 0111111")
  window.cut()
  expect window.offset == 11 and window.bits == Bits.parse("0111111")
}
