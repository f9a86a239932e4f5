import ../deframer { Contents, encode }
import ../helpers { bad_hi_body, flipped, too_long_contents }

test "no single flipped bit in this frame gives a wrong payload" {
  payload: List<u8> = [0x7e, 0xff, 0xff, 0x00, 0x3e, 0x1f]
  wire = encode(payload)
  at = each(0..wire.size)
  wrong = Bits.parse(if wire.at(at) { "0" } else { "1" })
  for report in without_the_marked_call([wire.slice(0, at), wrong, wire.slice(at + 1, wire.size)]) {
    expect report.payload() is none
    expect report.contents == :dropped or report.contents == :checked(payload)
  }
}

test "without the marked call, a good frame still comes out after a bad one" {
  reports = without_the_marked_call([Bits.parse("01111110 00010010"), encode("Hi")])
  expect reports.map(report => report.contents) == [:dropped, :checked(['H', 'i'])]
}

expect passes_in_place_of("Hi", [0x48, 0x69, 0xf2, 0x08])
expect not passes_in_place_of("Hi", [0x49, 0x69, 0xf2, 0x08])

test "a frame with a flipped bit is dropped, and the next one still comes" {
  received = Bits.parse(bad_hi_body)
  reports = flipped_on_cable(Bits.parse("101"), "Hi", received, encode("Hi"))
  expect reports.map(report => report.contents) == [:dropped, :checked(['H', 'i'])]
}

test "two flips give no payload, whether or not the frame fits the limit" {
  received = Bits.parse(flipped(bad_hi_body, [1]))
  (limit, contents) = each((1, too_long_contents(4, :withheld)), (4093, Contents.dropped))
  expect flipped_twice(Bits.new(), "Hi", received, Bits.new(), limit).map(report => report.contents)
    == [contents]
}

test "a flip in the first byte of a frame that's too long names no sender" {
  received = Bits.parse(bad_hi_body)
  expect flipped_and_too_long(Bits.new(), "Hi", received, encode("Hi"), limit: 1)
      .map(report => report.contents)
    == [too_long_contents(4, :withheld), too_long_contents(4, :checked('H'))]
}
