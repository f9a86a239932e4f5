// Says where the frames in a whole stream are, with no thought for chunks or speed. `Deframer` is
// proved to report just these. None of this is compiled.

import ./frame { Report, Span, describes }
import ./lull_model { could_start_flag, has_zero }
import ./scanner { is_mark }

// Where the frame starts that's open after the marks that start before `at`. A flag opens a frame,
// and after an abort none is open.
pub spec fn open_frame(stream: [Bool], at: Int) -> Int? {
  claim if result is some(start) { 8 <= start <= stream.size and start <= at + 7 }

  if at <= 0 { return none }
  mark = at - 1
  if not is_mark(stream, mark) { return open_frame(stream, mark) }
  if stream[mark + 7] { none } else { mark + 8 }
}

// The frame that's ended by a mark at `mark`, if there's such a mark. No bits are no frame, and up
// to five ones are an idle line. An abort's zero counts as part of the frame, since only the seven
// ones are the sender's signal.
pub spec fn ended_by(stream: [Bool], mark: Int) -> List<Span> {
  if not is_mark(stream, mark) { return [] }
  start = open_frame(stream, mark) else return []
  is_abort = stream[mark + 7]
  end = if is_abort { mark + 1 } else { mark }
  if end - start <= 5 and not has_zero(stream, start, end) { return [] }
  [Span { offset: start, wire: stream[start..end], closer: if is_abort { :abort } else { :flag } }]
}

// The frames that are ended by the marks that start before `at`.
pub spec fn ended_before(stream: [Bool], at: Int) -> List<Span> {
  if at <= 0 { [] } else { ended_before(stream, at - 1) + ended_by(stream, at - 1) }
}

pub spec fn ended(stream: [Bool]) -> List<Span> { ended_before(stream, stream.size) }

// The frame that's cut short if the capture stops here. Idle ones, and what could be the start of
// a flag after them, don't count as one.
pub spec fn unfinished(stream: [Bool]) -> List<Span> {
  start = open_frame(stream, stream.size) else return []
  if every i in start..stream.size { stream[i] or could_start_flag(stream, i) } { return [] }
  [Span { offset: start, wire: stream[start..], closer: :cut }]
}

// All the frames of a capture that stops here.
pub spec fn frames(stream: [Bool]) -> List<Span> { ended(stream) + unfinished(stream) }

// How many of the stream's last bits a receiver still needs: all those of the open frame, and the
// last seven, which could be the start of a mark.
pub spec fn needed_bits(stream: [Bool]) -> Int {
  max(stream.size - (open_frame(stream, stream.size) else stream.size), min(stream.size, 7))
}

// The stream, as if the line had been idle before `at`.
pub spec fn idled(stream: [Bool], at: Int) -> List<Bool> {
  opaque

  claim result.size == stream.size
  claim every i in 0..stream.size { result[i] == (i < at or stream[i]) }

  range_list(0, stream.size).map(i => i < at or stream[i])
}

// Whether there's a right report of each span, in order, and no other.
pub spec fn describe_all(
  reports: [Report],
  spans: [Span],
  accepts_damaged: Bool,
  limit: Int?,
) -> Bool {
  reports.size == spans.size
    and every i in 0..spans.size { describes(reports[i], spans[i], accepts_damaged, limit) }
}

// The rest of this file is lemmas.

pub proof fn only_marks_matter(stream: [Bool], from: Int, to: Int) {
  require 0 <= from <= to, every at in from..to { not is_mark(stream, at) }
  claim open_frame(stream, to) == open_frame(stream, from)
  claim ended_before(stream, to) == ended_before(stream, from)
}

pub proof fn later_bits_change_nothing(stream: [Bool], later: [Bool], at: Int) {
  require at <= max(stream.size - 7, 0)
  claim open_frame(stream + later, at) == open_frame(stream, at)
  claim ended_before(stream + later, at) == ended_before(stream, at)

  if at > 0 { later_bits_change_nothing(stream, later, at - 1) }
}

// Idle ones and the start of a flag come to twelve bits at most, or they would have made a mark.
pub proof fn long_frames_are_unfinished(stream: [Bool]) {
  claim if open_frame(stream, stream.size) is some(start) and start + 12 < stream.size {
    unfinished(stream).size == 1
  }
}

pub proof fn found_frames_stay(stream: [Bool], from: Int, to: Int) {
  require from <= to
  claim ended_before(stream, from).is_prefix_of(ended_before(stream, to))
}

pub spec fn is_in(span: Span, stream: [Bool]) -> Bool {
  end = span.offset + span.wire.size
  0 <= span.offset and end <= stream.size and span.wire == stream[span.offset..end]
}

pub proof fn spans_are_in_the_stream(stream: [Bool], at: Int) {
  claim every span in ended_before(stream, at) { is_in(span, stream) }
}
