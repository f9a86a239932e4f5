// The laws that README.md lists under "Damage".

import ../bits { Bits, packed }
import ../cable { is_listed_error, keeps_runs }
import ../check { is_sealed, sealed }
import ../deframer { Deframer, PayloadSize, Report }
import ../errors { flips, flips_in_bytes, is_sure_to_be_caught }
import ../frame { body_of }
import ../model
import ../stuffing { unstuffed }
import ./calls { deframe_chunks, joined }
import ./frames { between_flags }

// Deframes any chunks without the marked call.
pub fn without_the_marked_call(chunks: [Bits], limit: PayloadSize? = none) -> List<Report> {
  // The only bytes that come out are those that were on the wire at that place, with their check.
  claim every report in result {
    match report.contents {
      :checked(payload) => 0 <= report.offset <= report.end <= joined(chunks).size
        and packed(unstuffed(joined(chunks)[report.offset..report.end])) == sealed(payload)
      :damaged(_) => false
      :dropped => true
      :too_long(long) => limit is not none and match long.first_byte {
        :checked(byte) => 0 <= report.offset <= report.end <= joined(chunks).size
          and starts_good_frame(byte, joined(chunks)[report.offset..report.end])
        :damaged(_) => false
        :withheld => true
      }
    }
  }

  spec stream = joined(chunks)
  proof model.spans_are_in_the_stream(stream, stream.size)
  deframe_chunks(Deframer.new(limit), chunks).reports
}

// If a frame's bytes arrive with an error of a kind that README.md lists, they fail the check.
pub fn passes_in_place_of(payload: [u8], received: [u8]) -> Bool {
  require received.size == payload.size + 2
  spec is_listed = is_sure_to_be_caught(flips_in_bytes(sealed(payload), received))
  claim if is_listed { not result }

  proof if is_listed { errors.errors_are_caught(sealed(payload), received) }
  check.passes(received)
}

// Deframes a capture in which `received` came between the flags, where `payload` was sent.
pub fn flipped_on_cable(before: Bits, payload: [u8], received: Bits, after: Bits) -> List<Report> {
  // If the error is of a kind that README.md lists, the frame is reported whole, and dropped.
  spec is_listed = is_listed_error(payload, received.list())
  claim if is_listed {
    any report in result {
      report.offset == before.size + 8
        and report.end == report.offset + received.size
        and report.contents is :dropped
    }
  }

  proof if is_listed { cable.listed_errors_are_caught(payload, received.list()) }
  between_flags(before, received, after)
}

// Deframes a capture in which `received` came in place of `payload`, with a limit of 4,093 bytes or
// less.
pub fn flipped_twice(
  before: Bits,
  payload: [u8],
  received: Bits,
  after: Bits,
  limit: PayloadSize,
) -> List<Report> {
  require limit <= 4093

  // However far apart two flips are, and whatever was sent, the frame gives no payload.
  spec is_two_flips = keeps_runs(body_of(payload), received.list())
    and flips(body_of(payload), received.list(), received.size).size == 2
  claim if is_two_flips {
    any report in result {
      report.offset == before.size + 8
        and report.end == report.offset + received.size
        and report.contents is :dropped | :too_long(_)
    }
  }

  proof if is_two_flips { cable.size_is_kept(payload, received.list()) }
  proof if is_two_flips and payload.size <= limit {
    cable.listed_errors_are_caught(payload, received.list())
  }

  between_flags(before, received, after, limit)
}

// Deframes a capture in which `received` came in place of a payload that's over the limit.
pub fn flipped_and_too_long(
  before: Bits,
  payload: [u8],
  received: Bits,
  after: Bits,
  limit: PayloadSize,
) -> List<Report> {
  require payload.size > limit

  // An error of a kind that README.md lists never gets the wrong sender blamed.
  spec is_listed = is_listed_error(payload, received.list())
  claim if is_listed {
    any report in result {
      report.offset == before.size + 8
        and report.end == report.offset + received.size
        and report.contents is :too_long(long)
        and long.first_byte is :withheld
    }
  }

  proof if is_listed { cable.size_is_kept(payload, received.list()) }
  proof if is_listed { cable.listed_errors_are_caught(payload, received.list()) }
  between_flags(before, received, after, limit)
}

// The rest of this file is what those laws need.

// Whether the bits are a frame that passes its check, and this is the first byte of its payload.
spec fn starts_good_frame(byte: u8, wire: [Bool]) -> Bool {
  bytes = packed(unstuffed(wire))
  is_sealed(bytes) and bytes.size > 2 and bytes[0] == byte
}
