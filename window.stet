// The end of a capture, which is all of it that a deframer holds. A place in a window counts from
// the window's first bit, and an offset counts from the capture's.

import ./bits { Bits }
import ./frame { add_or_panic }
import ./model { idled }
import ./scanner { partial_mark_size }

// A number of bits that may be too many for a Size. Its range saves tests in the scan.
pub type BitCount = Int where it >= 0

pub type Window {
  pub readonly bits: Bits,
  // Where the first of those bits is in the capture.
  pub readonly offset: BitCount,
  // The capture so far, just as it came. Only the proofs keep it, to say where the lulls are.
  pub readonly captured: ProofOnly<List<Bool>>,
  // The capture so far, with ones in place of all that a cut has given up on. The proofs keep it to
  // say where the frames are. It's no use for lulls, since a cut doesn't begin one.
  pub readonly blanked: ProofOnly<List<Bool>>,
}
  // It always holds the bits that could be the start of a mark.
  claim @offset <= max(@captured.size - partial_mark_size, 0)
  claim @blanked.size == @captured.size
  claim @bits.list() == @captured[@offset..] and @bits.list() == @blanked[@offset..]
  // Every offset in it fits in an Int.
  claim @offset + @bits.size <= Int.max_value()

pub fn Window.new() -> Window {
  claim result.captured == [] and result.blanked == []

  Window { bits: Bits.new(), offset: 0, captured: proof_only([]), blanked: proof_only([]) }
}

// A mark that starts at this place or later hasn't all arrived yet.
pub fn Window.first_unscanned(self) -> Size { max(@bits.size - partial_mark_size, 0) }

// The offset that the scan has to have reached by the end of each call.
pub spec fn Window.scan_end(self) -> Int { max(@captured.size - partial_mark_size, 0) }

pub fn Window.extend(edit self, chunk: Bits) {
  claim @captured == old @captured + chunk.list() and @blanked == old @blanked + chunk.list()
  claim @offset == old @offset and @bits.size == old @bits.size + chunk.size

  @bits.extend(chunk)
  @captured = proof_only(@captured + chunk.list())
  @blanked = proof_only(@blanked + chunk.list())
  _ = add_or_panic(@offset, @bits.size)  // No other sum of an offset and a place needs a test.
}

// Lets go of the whole bytes before a place.
pub fn Window.drop_before(edit self, needed: Size) {
  proved require @offset + needed <= @scan_end()
  claim @offset == old @offset + 8 * (needed / 8)
  claim @captured == old @captured and @blanked == old @blanked

  @bits.drop_bytes(needed / 8)
  @offset += 8 * (needed / 8)
}

// Frees the room that was allocated for bits that are gone.
pub fn Window.shrink_to_fit(edit self) {
  claim @offset == old @offset and @captured == old @captured and @blanked == old @blanked

  @bits.shrink_to_fit()
}

// Gives up on all but the last bits, which could be the start of the next frame's flag.
pub fn Window.cut(edit self) {
  claim @blanked == idled(old @blanked, old @blanked.size - partial_mark_size)
  claim @captured == old @captured and @bits.size <= partial_mark_size

  spent = @first_unscanned()
  @bits = @bits.slice(spent, @bits.size)
  @offset += spent
  @blanked = proof_only(idled(@blanked, @blanked.size - partial_mark_size))
}
