// Finds the marks in a stream. A mark is a zero, six ones, and one more bit. That bit is a zero in
// a flag (01111110), and the seventh one in an abort (01111111).

import ./bits { Bits, word_size }

pub const mark_size = 8

// The last bits of a stream could be the start of a mark that hasn't all arrived. There can be this
// many of them.
pub const partial_mark_size = mark_size - 1

// Whether a whole mark starts at `at`.
pub spec fn is_mark(stream: [Bool], at: Int) -> Bool {
  0 <= at and at + 8 <= stream.size and not stream[at] and every i in at + 1..at + 7 { stream[i] }
}

// The bit-by-bit scan, which `next_mark` is proved to agree with.
fn plain_next_mark(stream: Bits, from: Size) -> Size? {
  require from <= stream.size
  claim never panics
  claim terminates

  // How many ones have come since the last zero. Seven stands for too many, or no zero yet.
  var ones = 7
  for at in from..stream.size {
    invariant ones == 7 or 0 <= ones < at

    if ones == 6 { return at - 7 }
    ones = if stream.at(at) { min(ones + 1, 7) } else { 0 }
  }

  none
}

// A word has a mark's zero and six ones if they start at one of this many places.
const step_size = word_size - 6

// Returns where the first mark starts, of those that start at `from` or later.
pub fn next_mark(stream: Bits, from: Size) -> Size? {
  require from <= stream.size
  claim same as plain_next_mark
  claim if result is some(mark) { from <= mark and is_mark(stream.list(), mark) }
  claim every at in from..(result else stream.size) { not is_mark(stream.list(), at) }

  spec list = stream.list()
  var at: Int = from
  while at + mark_size <= stream.size {
    invariant from <= at and every i in from..at { not is_mark(list, i) }
    invariant is_count(
      list,
      from,
      min(at, stream.size),
      plain_next_mark.after(min(at, stream.size) - from).ones,
    )

    word = stream.word_at(at)
    skipped = find_mark_start(word)
    prove every i in at..at + skipped { not is_mark(list, i) } by {
      prove not starts_mark(word, i - at)
    }

    // The plain scan keeps counting until it reaches the last bit of a mark.
    prove every i in at..min(at + skipped + 7, stream.size) + 1 {
      is_count(list, from, i, plain_next_mark.after(i - from).ones)
    }

    at += skipped
    if skipped < step_size and at + mark_size <= stream.size { return at }
  }

  prove every i in min(at, stream.size)..stream.size + 1 {
    is_count(list, from, i, plain_next_mark.after(i - from).ones)
  }

  none
}

// Returns where the first "0111111" starts in a word, or `step_size` if none starts before that.
inline fn find_mark_start(word: u64) -> Size {
  claim result <= step_size
  claim result == step_size or starts_mark(word, result)
  claim every k in 0..step_size { k >= result or not starts_mark(word, k) }

  pairs = word & (word >> 1)
  starts = ~word & (pairs >> 1) & (pairs >> 3) & (pairs >> 5)
  (starts | (1 << step_size)).trailing_zeros()
}

// The rest of this file is only for the proofs.

spec fn starts_mark(word: u64, k: Int) -> Bool {
  not has_bit(word, k)
    and has_bit(word, k + 1)
    and has_bit(word, k + 2)
    and has_bit(word, k + 3)
    and has_bit(word, k + 4)
    and has_bit(word, k + 5)
    and has_bit(word, k + 6)
}

// Whether `ones` is what the plain scan has counted when it has read the bits in `from..at`.
spec fn is_count(stream: [Bool], from: Int, at: Int, ones: Int) -> Bool {
  0 <= from <= at <= stream.size
    and 0 <= ones <= 7
    and (every i in max(from, at - ones)..at { stream[i] })
    and (ones == 7 or from < at - ones and not stream[at - ones - 1])
}
