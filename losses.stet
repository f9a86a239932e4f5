// Proves that the frames and the counted lulls leave no gap for a zero to go missing in. Only
// proofs use this.

import ./frame { Span }
import ./lull_model {
  Stretch, could_start_flag, counted_before, counted_lulls, is_flag, open_lull, starts_seven_ones,
}
import ./model { ended_before, frames, open_frame }
import ./scanner { is_mark }

// Whether bit `at` is a zero that has to be accounted for. It comes after a flag or seven ones, and
// it's neither in a flag nor what could be the start of one at the very end.
pub spec fn is_owed(stream: [Bool], at: Int) -> Bool {
  0 <= at < stream.size
    and not stream[at]
    and is_after_flag_or_ones(stream, at)
    and not (is_flag(stream, at) or is_flag(stream, at - 7) or could_start_flag(stream, at))
}

spec fn is_after_flag_or_ones(stream: [Bool], at: Int) -> Bool {
  any earlier in 0..at {
    is_flag(stream, earlier) or starts_seven_ones(stream, earlier)
  }
}

pub spec fn is_in_lulls(at: Int, lulls: [Stretch]) -> Bool {
  any lull in lulls { lull.start <= at < lull.end }
}

pub spec fn is_in_frames(at: Int, spans: [Span]) -> Bool {
  any span in spans { span.offset <= at < span.offset + span.wire.size }
}

pub proof fn no_zero_is_lost(stream: [Bool], zero: Int) {
  require is_owed(stream, zero)
  claim is_in_frames(zero, frames(stream)) or is_in_lulls(zero, counted_lulls(stream))

  a_frame_or_lull_is_open(stream, zero)
  if open_lull(stream, zero) is some(start) {
    lull_keeps_zero(stream, zero, start, stream.size)
  } else if open_frame(stream, zero) is some(start) {
    frame_keeps_zero(stream, zero, start, stream.size)
  }
}

proof fn a_frame_or_lull_is_open(stream: [Bool], at: Int) {
  require is_after_flag_or_ones(stream, at)
  claim open_frame(stream, at) is not none or open_lull(stream, at) is not none

  if is_after_flag_or_ones(stream, at - 1) { a_frame_or_lull_is_open(stream, at - 1) }
}

// The lull that a zero is in stays open until it's counted.
proof fn lull_keeps_zero(stream: [Bool], zero: Int, start: Int, at: Int) {
  require is_owed(stream, zero), open_lull(stream, zero) == start, zero <= at
  claim open_lull(stream, at) == start or is_in_lulls(zero, counted_before(stream, at))

  if zero < at { lull_keeps_zero(stream, zero, start, at - 1) }
}

// The frame that a zero is in is ended by the next mark.
proof fn frame_keeps_zero(stream: [Bool], zero: Int, start: Int, at: Int) {
  require is_owed(stream, zero), open_frame(stream, zero) == start, start <= zero <= at
  claim open_frame(stream, at) == start and (every i in zero..at { not is_mark(stream, i) })
    or is_in_frames(zero, ended_before(stream, at))

  if zero < at { frame_keeps_zero(stream, zero, start, at - 1) }
}
