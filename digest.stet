// Checks a frame that's too long as its bits go by, and keeps its first byte. That byte could be
// the damaged one, so it's only given out as the check and the policy allow.

import ./bits { Bits, packed }
import ./check { check_size, register_of }
import ./frame { FirstByte, is_first_byte }
import ./policy { Policy }
import ./stuffing { look_back, unstuff, unstuffed }

// What's left of a frame, once its padding is out. `tail` has the last two whole bytes, which could
// be the check, and any bits after them. `register` has taken in all the bytes before those.
pub type Digest { first: u8, register: u32, tail: Bits }

// Whether it's the digest of a frame that has these bits once its padding is out.
pub spec fn Digest.is_of(self, data: [Bool]) -> Bool {
  count = data.size / 8 - 2
  count > 0
    and @first == packed(data)[0]
    and @register == register_of(packed(data)[..count])
    and @tail.list() == data[8 * count..]
}

// Digests the bits from `from` up to `to`, which begin a frame and have at least three whole bytes.
pub fn Digest.of(buffer: Bits, from: Size, to: Size) -> Digest {
  require from <= to <= buffer.size
  spec wire = buffer.list()[from..to]
  proved require unstuffed(wire).size >= 24
  claim result.is_of(unstuffed(wire))

  data = unstuff(buffer, from, to)
  condensed(data.bytes[0], check.first_register, data, proof_only([]))
}

// Takes in the frame's next bits, which are those from `from` up to `to`. `wire` is the whole frame
// up to there.
pub fn Digest.continued(
  self,
  buffer: Bits,
  from: Size,
  to: Size,
  wire: ProofOnly<List<Bool>>,
) -> Digest {
  require look_back <= from <= to <= buffer.size
  spec digested = wire.size - (to - from)
  proved require look_back <= digested and @is_of(unstuffed(wire[..digested]))
  proved require wire[digested - look_back..] == buffer.list()[from - look_back..to]
  claim result.is_of(unstuffed(wire))

  // The bits that it looks back at all come through, since none has five ones before it.
  more = unstuff(buffer, from - look_back, to)
  proof stuffing.unstuffing_goes_on(wire, digested)
  var data = copy @tail
  data.extend_from(more, look_back, more.size)

  spec earlier = unstuffed(wire[..digested])
  spec count = earlier.size / 8 - 2
  spec taken = earlier[..8 * count]
  proof bits.packing_splits(earlier, count)
  condensed(@first, @register, data, proof_only(taken))
}

// Returns what may be said of the first byte, if the frame ends here.
pub fn Digest.first_byte(self, policy: Policy, data: ProofOnly<List<Bool>>) -> FirstByte {
  proved require @is_of(data)
  claim is_first_byte(result, packed(data), policy.accepts_damaged)

  spec count = data.size / 8 - 2
  proof bits.packing_splits(data, count)
  proof bits.packing_undoes_unpacking(@tail.bytes, @tail.size)
  proof check.register_decides(packed(data))
  if check.matches(@register, @tail.bytes[0], @tail.bytes[1]) { return :checked(@first) }
  if policy.accepts_damaged { :damaged(@first) } else { :withheld }
}

// Takes in the bytes of `data` that can't be the check, and keeps a copy of the rest. `taken` is
// the part of the frame before `data`.
fn condensed(first: u8, register: u32, data: Bits, taken: ProofOnly<List<Bool>>) -> Digest {
  spec all = taken + data.list()
  proved require taken.size % 8 == 0
    and data.size >= 16
    and all.size >= 24
    and first == packed(all)[0]
  proved require register == register_of(packed(taken))
  claim result.is_of(all)

  count = data.size / 8 - check_size
  spec done = taken.size / 8
  proof bits.packing_undoes_unpacking(data.bytes, data.size)
  proof check.pieces_add_up(packed(taken), data.bytes[..count])

  // The register goes on from just where it had got to, so it misses no byte and repeats none.
  prove packed(all)[..done + count] == packed(taken) + data.bytes[..count]
  Digest {
    first,
    register: check.advance(register, data.bytes[..count]),
    tail: data.slice(8 * count, data.size),
  }
}
