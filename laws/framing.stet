// Proves that a frame between two flags is found whole, and reads back as it was sent. Only proofs
// use this.

import ../bits { unpacked }
import ../check { sealed }
import ../deframer { PayloadSize, Report }
import ../frame { Span, body_of, describes, flag_bits }
import ../idling { is_idle_from }
import ../lull_model { counted_so_far }
import ../model { ended, ended_before, open_frame, unfinished }
import ../scanner { is_mark }
import ../stuffing { follows_five_ones, never_has_six_ones }

// Whether it's the report that a payload should get, if its frame starts at `offset` and arrives
// undamaged.
pub spec fn gives_back(report: Report, offset: Int, payload: [u8], limit: Int?) -> Bool {
  if limit is some(largest) and payload.size > largest {
    report.offset == offset
      and report.contents is :too_long(long)
      and long.size == payload.size + 2
      and long.first_byte == :checked(payload[0])
  } else {
    is_intact(report, offset, payload)
  }
}

pub spec fn is_intact(report: Report, offset: Int, payload: [u8]) -> Bool {
  report.offset == offset
    and report.ending is :flag
    and report.contents is :checked(bytes)
    and bytes == payload
}

// Whether the bits never have a zero and then six ones.
pub spec fn has_no_mark(bits: [Bool]) -> Bool {
  every at in 0..bits.size - 6 {
    bits[at] or not (follows_five_ones(bits, at + 6) and bits[at + 6])
  }
}

pub proof fn body_has_a_zero(payload: [u8]) {
  claim body_of(payload).has(false)

  bytes = sealed(payload)
  stuffing.unstuffing_undoes_stuffing(unpacked(bytes, 8 * bytes.size))
}

pub proof fn body_reads_back(
  report: Report,
  offset: Int,
  payload: [u8],
  accepts_damaged: Bool,
  limit: PayloadSize?,
) {
  spec span = Span { offset, wire: body_of(payload), closer: :flag }

  require describes(report, span, accepts_damaged, limit)

  claim gives_back(report, offset, payload, limit)

  bytes = sealed(payload)
  stuffing.unstuffing_undoes_stuffing(unpacked(bytes, 8 * bytes.size))
  bits.packing_undoes_unpacking(bytes, 8 * bytes.size)
}

// A body that has a zero and never has six ones is found whole between its flags.
pub proof fn frame_is_found(stream: [Bool], before: [Bool], body: [Bool], after: [Bool]) {
  require stream == before + flag_bits() + body + flag_bits() + after
  require body.has(false), never_has_six_ones(body)

  spec start = before.size + 8
  claim ended_before(stream, start + body.size + 1)
    == ended_before(stream, before.size + 1) + [Span { offset: start, wire: body, closer: :flag }]
  claim open_frame(stream, start + body.size + 1) == start + body.size + 8

  close = start + body.size
  prove is_mark(stream, before.size) and not stream[start - 1]
  prove every at in before.size + 1..close { not is_mark(stream, at) }
}

pub proof fn frame_is_alone(stream: [Bool], before: [Bool], body: [Bool]) {
  require stream == before + flag_bits() + body + flag_bits(), has_no_mark(before)
  require body.has(false), never_has_six_ones(body)
  claim ended(stream).size == 1 and unfinished(stream) == []

  frame_is_found(stream, before, body, [])
  model.only_marks_matter(stream, 0, before.size)
}

// A frame that comes on an idle line, and is followed by ones, is all that's added to the capture.
pub proof fn one_more_frame(stream: [Bool], before: [Bool], gap: Int, body: [Bool], idle: [Bool]) {
  require stream == before + flag_bits() + body + flag_bits() + idle
  require is_idle_from(before, gap), every bit in idle { bit }
  require body.has(false), never_has_six_ones(body)

  spec start = before.size + 8
  claim ended(stream) == ended(before) + [Span { offset: start, wire: body, closer: :flag }]
  claim counted_so_far(stream) == counted_so_far(before)
  claim is_idle_from(stream, start + body.size + 8)

  close = start + body.size
  frame_is_found(stream, before, body, idle)
  idling.flag_ends_nothing(before, stream[before.size..], gap)
  lull_model.only_marks_matter(stream, before.size + 1, close)
  idling.ones_end_nothing(stream, close + 8, stream.size)
}
