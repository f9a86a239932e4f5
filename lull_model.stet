// Says which lulls of a whole stream are counted, with no thought for chunks or speed. `Deframer`
// is proved to count just these. None of this is compiled.

import ./scanner { is_mark }

// The bits from `start` up to `end`. A lull's seven ones are taken as part of it here, which
// changes no count.
pub spec data Stretch { start: Int, end: Int }

pub spec fn is_flag(stream: [Bool], at: Int) -> Bool { is_mark(stream, at) and not stream[at + 7] }

pub spec fn starts_seven_ones(stream: [Bool], at: Int) -> Bool {
  0 <= at and at + 7 <= stream.size and every i in at..at + 7 { stream[i] }
}

// Where the lull began that has lasted up to `at`, if one has. Seven ones begin a lull unless one
// has already begun, and a flag ends it.
pub spec fn open_lull(stream: [Bool], at: Int) -> Int? {
  claim if result is some(start) { start <= at and starts_seven_ones(stream, start) }

  if at < 0 { return none }
  if not is_flag(stream, at - 1) and open_lull(stream, at - 1) is some(start) { return start }
  if starts_seven_ones(stream, at) { at } else { none }
}

pub spec fn has_zero(stream: [Bool], from: Int, to: Int) -> Bool {
  any i in max(from, 0)..min(to, stream.size) { not stream[i] }
}

// The lull that's counted if it ends at `end`, if there's such a lull and it has a zero.
pub spec fn counted_at(stream: [Bool], end: Int) -> List<Stretch> {
  start = open_lull(stream, end) else return []
  if has_zero(stream, start, end) { [Stretch { start, end }] } else { [] }
}

// The counted lulls that are ended by the flags that start before `at`.
pub spec fn counted_before(stream: [Bool], at: Int) -> List<Stretch> {
  if at <= 0 { return [] }
  earlier = counted_before(stream, at - 1)
  if is_flag(stream, at - 1) { earlier + counted_at(stream, at - 1) } else { earlier }
}

pub spec fn counted_so_far(stream: [Bool]) -> List<Stretch> { counted_before(stream, stream.size) }

// Whether a flag could start at `at`, if the stream went on: a zero, and six ones or fewer.
pub spec fn could_start_flag(stream: [Bool], at: Int) -> Bool {
  0 <= at < stream.size <= at + 7 and not stream[at] and not has_zero(stream, at + 1, stream.size)
}

// The lull that's counted if the capture stops here. It needs a zero that couldn't start a flag.
pub spec fn counted_last(stream: [Bool]) -> List<Stretch> {
  start = open_lull(stream, stream.size) else return []
  counts = any i in start..stream.size { not stream[i] and not could_start_flag(stream, i) }
  if counts { [Stretch { start, end: stream.size }] } else { [] }
}

// All the counted lulls of a capture that stops here.
pub spec fn counted_lulls(stream: [Bool]) -> List<Stretch> {
  counted_so_far(stream) + counted_last(stream)
}

// The rest of this file is lemmas.

pub proof fn only_marks_matter(stream: [Bool], from: Int, to: Int) {
  require 0 <= from <= to, every at in from..to { not is_mark(stream, at) }
  claim open_lull(stream, to) == open_lull(stream, from)
  claim counted_before(stream, to) == counted_before(stream, from)

  if from < to { only_marks_matter(stream, from, to - 1) }
}

pub proof fn later_bits_change_nothing(stream: [Bool], later: [Bool], at: Int) {
  require at <= stream.size - 7
  claim open_lull(stream + later, at) == open_lull(stream, at)
  claim counted_before(stream + later, at) == counted_before(stream, at)

  if at >= 0 { later_bits_change_nothing(stream, later, at - 1) }
}

// Where no mark starts, a zero is never followed by seven ones, so the last seven bits have one
// too.
pub proof fn zeros_come_again(stream: [Bool], from: Int, to: Int) {
  require 0 <= from <= to <= stream.size, every at in from..to { not is_mark(stream, at) }
  claim has_zero(stream, from, to) == has_zero(stream, max(from, to - 7), to)

  if from < to { zeros_come_again(stream, from, to - 1) }
}
