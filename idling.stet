// Proves that an idle line, of any length, has no frame and no lull that's counted. Only proofs use
// this.

import ./lull_model { counted_before, counted_last, counted_so_far, is_flag, open_lull }
import ./model { ended, ended_before, open_frame, unfinished }

// Whether the bits from `from` up to `to` are ones that follow a flag or begin the capture.
spec fn is_gap(stream: [Bool], from: Int, to: Int) -> Bool {
  0 <= from <= to <= stream.size
    and (from == 0 or is_flag(stream, from - 8))
    and every i in from..to { stream[i] }
}

pub spec fn is_idle_from(stream: [Bool], from: Int) -> Bool { is_gap(stream, from, stream.size) }

// The only mark that a gap can make is with the last zero of the flag before it.
pub proof fn ones_end_nothing(stream: [Bool], from: Int, to: Int) {
  require is_gap(stream, from, to)
  claim ended_before(stream, to) == ended_before(stream, max(from - 7, 0))
  claim counted_before(stream, to) == counted_before(stream, max(from - 7, 0))
  claim if open_frame(stream, to) is some(start) {
    from <= start and (to - start <= 5 or to == stream.size)
  }

  claim if open_lull(stream, to) is some(start) { from <= start }

  if from > 0 {
    model.only_marks_matter(stream, from - 7, from - 1)
    lull_model.only_marks_matter(stream, from - 7, from - 1)
  }
}

pub proof fn stopping_loses_nothing(stream: [Bool], from: Int) {
  require is_idle_from(stream, from)
  claim unfinished(stream) == [] and counted_last(stream) == []

  ones_end_nothing(stream, from, stream.size)
}

pub proof fn flag_ends_nothing(so_far: [Bool], later: [Bool], from: Int) {
  require is_idle_from(so_far, from), is_flag(so_far + later, so_far.size)
  claim ended_before(so_far + later, so_far.size + 1) == ended(so_far)
  claim counted_before(so_far + later, so_far.size + 1) == counted_so_far(so_far)

  ones_end_nothing(so_far, from, so_far.size)
  ones_end_nothing(so_far + later, from, so_far.size)
  model.later_bits_change_nothing(so_far, later, max(from - 7, 0))
  if from > 0 {
    lull_model.later_bits_change_nothing(so_far, later, from - 7)
  }
}
