// Follows the lulls in a capture. A lull begins at seven ones and lasts up to the next flag. Its
// bits aren't kept, since all that matters is whether any was a zero.

import ./lull_model { counted_last, has_zero, open_lull }
import ./scanner { is_mark }
import ./window { Window }

// What's known of the lull at the place that the scan has reached.
pub type Lull =
  | absent     // That place isn't in a lull.
  | only_ones  // The line has been idle since the lull began.
  | has_zero   // Something has been skipped, so the lull will be counted.

// This many ones in a row begin a lull.
const opening_ones = 7

// What lull_model.stet says it should be, once the scan has reached `at`.
pub spec fn lull_at(stream: [Bool], at: Int) -> Lull {
  start = open_lull(stream, at) else return :absent
  if has_zero(stream, start, at) { :has_zero } else { :only_ones }
}

// Seven ones at the very start have no zero before them, so the scanner finds no abort there.
pub fn Lull.at_start(window: Window) -> Lull {
  proved require window.offset == 0
  claim result == lull_at(window.captured, 0)

  is_idle = window.bits.size >= opening_ones and window.bits.last_zero(0, opening_ones) is none
  if is_idle { :only_ones } else { :absent }
}

// Passes over the bits from `from` up to `to`, where no mark starts.
pub fn Lull.after_bits(self, window: Window, from: Size, to: Size) -> Lull {
  require from <= to <= window.bits.size
  spec stream = window.captured
  spec offset = window.offset
  proved require every at in offset + from..offset + to { not is_mark(stream, at) }
  proved require self == lull_at(stream, offset + from)
  claim result == lull_at(stream, offset + to)

  proof lull_model.only_marks_matter(stream, offset + from, offset + to)
  proof lull_model.zeros_come_again(stream, offset + from, offset + to)

  // Only the last few need a look. If those are ones, the last zero before them would start a mark.
  if self is :only_ones and window.bits.last_zero(max(from, to - opening_ones), to) is not none {
    return :has_zero
  }

  self
}

// Passes over the zero that an abort starts with. That's only in a lull if one had already begun.
pub fn Lull.after_abort(self) -> Lull {
  if self is :absent { :only_ones } else { :has_zero }
}

// Whether the lull counts if the capture ends here, with the bits that the scan hasn't reached.
// Their last zero could be the start of a flag, so it's left out.
pub fn Lull.counts_at_end(self, window: Window) -> Bool {
  spec stream = window.captured
  proved require self == lull_at(stream, window.scan_end())
  claim counted_last(stream).size == if result { 1 } else { 0 }

  from = window.first_unscanned()
  proof lull_model.only_marks_matter(stream, window.offset + from, stream.size)
  end = window.bits.last_zero(from, window.bits.size) else window.bits.size
  self is :has_zero or self is :only_ones and window.bits.last_zero(from, end) is not none
}
