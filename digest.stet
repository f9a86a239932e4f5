// Checks a frame that's too long as its bits go by, and keeps its first byte. That byte could be
// the damaged one, so it's only given out as the check and the policy allow.

import ./bits { Bits }
import ./check { check_size }
import ./frame { FirstByte }
import ./gauge { look_back }
import ./policy { Policy }
import ./stuffing { unstuff }

// What's left of a frame, once its padding is out. `tail` has the last two whole bytes, which could
// be the check, and any bits after them. `register` has taken in all the bytes before those.
pub type Digest { first: u8, register: u32, tail: Bits }

// Returns a digest of no frame.
pub fn Digest.new() -> Digest {
  Digest { first: 0, register: check.first_register, tail: Bits.new() }
}

// Digests the frame that starts at `start` in the buffer, up to `to`, where it has at least three
// whole bytes. If `start` is below 0, this has to be its digest up to `from`. Otherwise the frame
// is all there, and nothing is carried over, so the scan needn't reset a digest at each flag.
pub fn Digest.continued(self, buffer: Bits, start: Int, from: Int, to: Size) -> Digest {
  if start >= 0 {
    data = unstuff(buffer, start, to)
    return condensed(data.bytes[0], check.first_register, data)
  }

  // The bits that it looks back at all come through, since none has five ones before it.
  more = unstuff(buffer, from - look_back, to)
  var data = copy @tail
  data.extend_from(more, look_back, more.size)
  condensed(@first, @register, data)
}

// Returns what may be said of the first byte, if the frame ends here.
pub fn Digest.first_byte(self, policy: Policy) -> FirstByte {
  if check.matches(@register, @tail.bytes[0], @tail.bytes[1]) { return :checked(@first) }
  if policy.accepts_damaged { :damaged(@first) } else { :withheld }
}

// Takes in the bytes of `data` that can't be the check, and keeps a copy of the rest.
fn condensed(first: u8, register: u32, data: Bits) -> Digest {
  count = data.size / 8 - check_size
  Digest {
    first,
    register: check.advance(register, data.bytes[..count]),
    tail: data.slice(8 * count, data.size),
  }
}
