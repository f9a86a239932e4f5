// One frame: how it's put on the wire, and what's reported when it's read back.

import codec
import ./bits { Bits, packed, unpacked }
import ./check { check_size, is_sealed, sealed }
import ./policy { Policy }
import ./stuffing { stuff, stuffed, unstuff, unstuffed }

// What became of one frame. Its bits on the wire, without the flags, are those from `offset` up to
// `end`, counting from the first bit of the capture.
pub data Report { offset: Int, end: Int, ending: Ending, contents: Contents }

pub type StrayCount = Int where 1 <= it <= 7

// A number of bytes, without the check. In this package, a limit is always one of these: the
// largest payload that a deframer lets through.
pub type PayloadSize = Int where it >= 0

pub type Ending =
  | flag                    // A flag came after a whole number of bytes, as it should.
  | stray_bits(StrayCount)  // A flag came this many bits after the last whole byte.
  | aborted                 // Seven ones came in place of a flag.
  | cut_short               // The capture ended first, or the caller gave up on the frame.

pub type Contents =
  | checked(List<u8>)  // The check passed. This is the payload, without the check.
  | damaged(List<u8>)  // The check failed. These are all the whole bytes, even those of the check.
  | dropped            // The check failed, so the bytes are withheld.
  | too_long(TooLong)  // It's over the limit, so its bytes weren't kept.

// `size` is how many whole bytes the frame had, with the check.
pub data TooLong { size: Int, first_byte: FirstByte }

// The first byte of a frame that's too long. The check is still that of the whole frame.
pub type FirstByte =
  | checked(u8)  // The check passed.
  | damaged(u8)  // The check failed, so this may not be what was sent.
  | withheld     // The check failed, so the byte is withheld.

// Returns the payload, but only if the frame passed its check and ended as it should.
pub fn Report.payload(self) -> [u8]? {
  claim (result is not none) == (@ending is :flag and @contents is :checked(_))
  claim if result is some(payload) { @contents is :checked(bytes) and payload == bytes }

  if @ending is :flag and @contents is :checked(bytes) { bytes[..] } else { none }
}

Report is Shown {
  fn text(self) -> Text {
    ending = match @ending {
      :flag => "closed by a flag"
      :stray_bits(count) => count.with_noun("stray bit", "stray bits")
      :aborted => "aborted"
      :cut_short => "cut short"
    }

    contents = match @contents {
      :checked(payload) => "check passed [{codec.hex(payload)}]"
      :damaged(bytes) => "DAMAGED [{codec.hex(bytes)}]"
      :dropped => "dropped"
      :too_long(long) => match long.first_byte {
        :checked(byte) => "too long ({long.size} bytes, first byte {codec.hex([byte])})"
        :damaged(byte) => "too long ({long.size} bytes, first byte {codec.hex([byte])}, DAMAGED)"
        :withheld => "too long ({long.size} bytes)"
      }
    }

    "bits {@offset}..{@end}: {ending}, {contents}"
  }
}

// What came just after a frame's bits.
pub type Closer = flag | abort | cut

// A frame as it was on the wire, with its padding still in it.
pub spec data Span { offset: Int, wire: List<Bool>, closer: Closer }

// Whether a span has more whole bytes than the largest payload and its check.
pub spec fn is_too_long(span: Span, limit: Int?) -> Bool {
  limit is some(largest) and unstuffed(span.wire).size / 8 > largest + 2
}

// Whether this is the one right thing to say of the first of a frame's whole bytes.
pub spec fn is_first_byte(first_byte: FirstByte, bytes: [u8], accepts_damaged: Bool) -> Bool {
  match first_byte {
    :checked(byte) => is_sealed(bytes) and bytes.first() == byte
    :damaged(byte) => not is_sealed(bytes) and accepts_damaged and bytes.first() == byte
    :withheld => not is_sealed(bytes) and not accepts_damaged
  }
}

// Whether this is the one right report of a span.
pub spec fn describes(report: Report, span: Span, accepts_damaged: Bool, limit: Int?) -> Bool {
  data = unstuffed(span.wire)
  bytes = packed(data)
  has_ending = match report.ending {
    :flag => span.closer is :flag and data.size % 8 == 0
    :stray_bits(count) => span.closer is :flag and data.size % 8 == count
    :aborted => span.closer is :abort
    :cut_short => span.closer is :cut
  }

  has_contents = match report.contents {
    :checked(payload) => bytes == sealed(payload)
    :damaged(recovered) => not is_sealed(bytes) and accepts_damaged and recovered == bytes
    :dropped => not is_sealed(bytes) and not accepts_damaged
    :too_long(long) =>
      long.size == bytes.size and is_first_byte(long.first_byte, bytes, accepts_damaged)
  }

  report.offset == span.offset
    and report.end == span.offset + span.wire.size
    and has_ending
    and has_contents
    and (report.contents is :too_long(_)) == is_too_long(span, limit)
}

// Reads the frame that's in `buffer` from `from` up to `to`, and starts at `offset` in the capture.
pub fn read(
  buffer: Bits,
  from: Size,
  to: Size,
  offset: Int,
  closer: Closer,
  policy: Policy,
) -> Report {
  require from <= to <= buffer.size
  spec span = Span { offset, wire: buffer.list()[from..to], closer }
  claim describes(result, span, policy.accepts_damaged, none)

  data = unstuff(buffer, from, to)
  ending = ending_of(closer, data.size)
  contents = judge(data.into_whole_bytes(), policy)
  Report { offset, end: add_or_panic(offset, to - from), ending, contents }
}

// Reports a frame that's over the limit.
pub fn too_long(
  offset: Int,
  end: Int,
  data_size: Int,
  first_byte: FirstByte,
  closer: Closer,
) -> Report {
  require data_size >= 0

  contents: Contents = :too_long(TooLong { size: data_size / 8, first_byte })
  Report { offset, end, ending: ending_of(closer, data_size), contents }
}

fn ending_of(closer: Closer, data_size: Int) -> Ending {
  require data_size >= 0

  match closer {
    :flag => if data_size % 8 == 0 { :flag } else { :stray_bits(data_size % 8) }
    :abort => :aborted
    :cut => :cut_short
  }
}

// Adds to a count of bits or frames. At 10 Gbit/s, it takes 29 years to overflow one.
pub fn add_or_panic(count: Int, more: Int) -> Int {
  count.checked_add(more) else panic("the deframer has counted 2^63 bits or frames")
}

fn judge(take bytes: List<u8>, policy: Policy) -> Contents {
  if not check.passes(bytes) {
    return if policy.accepts_damaged { :damaged(bytes) } else { :dropped }
  }

  bytes.truncate(bytes.size - check_size)
  :checked(bytes)
}

pub spec fn flag_bits() -> List<Bool> { [false, true, true, true, true, true, true, false] }

// What goes between the flags.
pub spec fn body_of(payload: [u8]) -> List<Bool> {
  stuffed(unpacked(sealed(payload), 8 * sealed(payload).size))
}

pub fn encode(payload: [u8]) -> Bits {
  claim result.list() == flag_bits() + body_of(payload) + flag_bits()

  flag = Bits.of([0b0111_1110])
  prove flag.list() == flag_bits()

  var wire = copy flag
  wire.extend(stuff(Bits.of(check.seal(payload))))
  wire.extend(flag)
  wire
}
