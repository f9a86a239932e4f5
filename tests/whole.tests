// Shows what the call for a whole capture says of the frames that were lost.

import deframer { Bits, deframe, encode }

const hi = "{encode("Hi")}"
const hey = "{encode("Hey")}"

fn ones(count: Size) -> Text { "1".repeat(count) }

fn flipped(wire: Str, at: Size) -> Text {
  wire[..at] + (if wire[at] == '0' { "1" } else { "0" }) + wire[at + 1..]
}

// A capture that has these bits between two good frames, with an idle line on each side of them.
fn between_frames(wire: Str) -> Bits { Bits.parse(hi + ones(16) + wire + ones(16) + hi) }

test "a frame whose opening flag is spoiled doesn't look like one that was never sent" {
  expect deframe(between_frames(flipped(hey, 3))) != deframe(between_frames(ones(56)))
}

test "no flip makes any frame look like an idle line" (payload: List<u8>, limit: u8?) {
  wire = "{encode(payload)}"
  largest = limit.map(small => Int(small % 12))
  idle = deframe(between_frames(ones(wire.size)), largest)
  for at in 0..wire.size {
    expect deframe(between_frames(flipped(wire, at)), largest) != idle
  }
}
