import ../helpers { split_at, too_long_contents }

test "a payload comes back from between any bits" (noise: List<u8>, payload: List<u8>, skip: u8) {
  all = Bits.of(noise + [0x7e])
  before = all.slice(0, all.size - skip % 8)
  reports = round_trip(before, payload, Bits.of(noise))
  expect reports.any(
    report => report.offset == before.size + 8
      and report.payload() is some(bytes)
      and bytes == payload
  )
}

test "every byte comes back, at every offset in a word" {
  payload = List.filled_by(256, i => u8(i))
  before = Bits.parse("1".repeat(each(0..=64)))
  expect round_trip(before, payload, Bits.new()).map(report => report.contents)
    == [:checked(payload)]
}

test "a payload comes back if it's within the limit, or else its size and first byte do" {
  (payload, limit) = (List.filled(each(0..4), u8(0xff)), each(0..4))
  expect round_trip(Bits.parse("101"), payload, Bits.new(), limit).map(report => report.contents)
    == [
      if payload.size <= limit {
        :checked(payload)
      } else {
        too_long_contents(payload.size + 2, :checked(0xff))
      },
    ]
}

test "garbled bits between flags are reported, whatever is around them" (
  before: List<u8>,
  bytes: List<u8>,
  after: List<u8>,
) {
  body = Bits.parse("1{Bits.of(bytes)}".replace("11111", "111110"))
  offset = 8 * before.size + 8
  expect between_flags(Bits.of(before), body, Bits.of(after))
      .count(report => report.offset == offset and report.end == offset + body.size)
    == if bytes.is_empty() { 0 } else { 1 }  // With no bytes, the body is one idle bit.
}

test "a capture can be split at any two places" {
  var capture = Bits.parse("101 01111110 1010 1111111 0")
  capture.extend(encode([0xff, 0x7e]))
  capture.extend(Bits.parse("1111110 111110 101"))
  for second in 0..=capture.size {
    for first in 0..=second {
      chunks = split_at(capture, first, second)
      expect chunks_make_no_difference(chunks, accepts_damaged: first % 2 == 0)
      expect one_call_gives_the_same(chunks)
    }
  }
}

test "a padded frame that's too long can be split at any two places" {
  var capture = encode(List.filled(6, u8(0xff)))
  capture.extend(Bits.parse("{"111110".repeat(5)} 11111 01111110"))
  for second in 0..=capture.size {
    for first in 0..=second {
      chunks = split_at(capture, first, second)
      expect chunks_make_no_difference(chunks, accepts_damaged: first % 2 == 0, limit: 0)
    }
  }
}
