// Shows what the call for a whole capture says of the frames that were lost.

import deframer { Bits, Report, deframe, encode }
import ../helpers { counts_of_whole, flipped, hey, hi, hi_at, ones, too_long }

// A capture that has these bits between two good frames, with an idle line on each side of them.
fn between_frames(wire: Str) -> Bits { Bits.parse(hi + ones(16) + wire + ones(16) + hi) }

test "a frame whose opening flag is spoiled doesn't look like one that was never sent" {
  (lost, idle) = (deframe(between_frames(flipped(hey, [3]))), deframe(between_frames(ones(56))))
  expect lost.reports == [hi_at(8), hi_at(144)] and counts_of_whole(lost) == (0, 0, 1, 0)
  expect idle.reports == lost.reports and counts_of_whole(idle) == (0, 0, 0, 0)
}

test "all four counts come, even for a lull that only the end of the capture ends" {
  whole = deframe(Bits.parse("{hi} {hey} {flipped(hi, [8])} 11111111 00000000"), largest_payload: 2)
  expect whole.reports == [
    hi_at(8),
    too_long(56, 96, :flag, 5, :checked(0x48)),
    Report { ..hi_at(112), contents: :dropped },
  ]
  expect counts_of_whole(whole) == (1, 2, 1, 1)
}

// Trying every flip takes time in the square of a payload's size.
type ShortPayload = List<u8> where it.size <= 32

test "no flip makes any frame look like an idle line" (payload: ShortPayload, limit: u8?) {
  wire = "{encode(payload)}"
  largest = limit.map(small => Int(small % 12))
  idle = deframe(between_frames(ones(wire.size)), largest)
  for at in 0..wire.size {
    expect deframe(between_frames(flipped(wire, [at])), largest) != idle
  }
}
