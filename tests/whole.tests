// Shows what the call for a whole capture says of the frames that were lost.

import deframer { Bits, Deframed, Report, TooLong, deframe, encode }

const hi = "{encode("Hi")}"
const hey = "{encode("Hey")}"

fn ones(count: Size) -> Text { "1".repeat(count) }

fn flipped(wire: Str, at: Size) -> Text {
  wire[..at] + (if wire[at] == '0' { "1" } else { "0" }) + wire[at + 1..]
}

// A capture that has these bits between two good frames, with an idle line on each side of them.
fn between_frames(wire: Str) -> Bits { Bits.parse(hi + ones(16) + wire + ones(16) + hi) }

fn counts(whole: Deframed) -> (Int, Int, Int, Int) {
  (whole.dropped_count, whole.spoiled_count, whole.skipped_count, whole.too_long_count)
}

fn hi_at(offset: Int) -> Report {
  Report { offset, end: offset + 32, ending: :flag, contents: :checked(['H', 'i']) }
}

test "a frame whose opening flag is spoiled doesn't look like one that was never sent" {
  (lost, idle) = (deframe(between_frames(flipped(hey, 3))), deframe(between_frames(ones(56))))
  expect lost.reports == [hi_at(8), hi_at(144)] and counts(lost) == (0, 0, 1, 0)
  expect idle.reports == lost.reports and counts(idle) == (0, 0, 0, 0)
}

test "all four counts come, even for a lull that only the end of the capture ends" {
  whole = deframe(Bits.parse("{hi} {hey} {flipped(hi, 8)} 11111111 00000000"), largest_payload: 2)
  long = TooLong { size: 5, first_byte: :checked(0x48) }
  expect whole.reports == [
    hi_at(8),
    Report { offset: 56, end: 96, ending: :flag, contents: :too_long(long) },
    Report { ..hi_at(112), contents: :dropped },
  ]
  expect counts(whole) == (1, 2, 1, 1)
}

// Trying every flip takes time in the square of a payload's size.
type ShortPayload = List<u8> where it.size <= 32

test "no flip makes any frame look like an idle line" (payload: ShortPayload, limit: u8?) {
  wire = "{encode(payload)}"
  largest = limit.map(small => Int(small % 12))
  idle = deframe(between_frames(ones(wire.size)), largest)
  for at in 0..wire.size {
    expect deframe(between_frames(flipped(wire, at)), largest) != idle
  }
}
