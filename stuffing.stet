// Bit stuffing. The sender puts a zero after every five ones in a row, so that a frame's contents
// never look like a flag, and the receiver takes those zeros out.

import ./bits { Bits, word_size }

// Whether a bit is padding depends on this many bits before it.
pub const look_back = 5

// Whether the five bits just before `at` are all ones.
pub spec fn follows_five_ones(wire: [Bool], at: Int) -> Bool {
  5 <= at <= wire.size
    and wire[at - 5]
    and wire[at - 4]
    and wire[at - 3]
    and wire[at - 2]
    and wire[at - 1]
}

pub spec fn never_has_six_ones(bits: [Bool]) -> Bool {
  every at in 0..bits.size { not (follows_five_ones(bits, at) and bits[at]) }
}

spec fn is_padding(wire: [Bool], at: Int) -> Bool {
  at < wire.size and follows_five_ones(wire, at) and not wire[at]
}

pub spec fn stuffed(data: [Bool]) -> List<Bool> {
  // A zero comes after any five ones, so there are never six.
  claim every at in 0..result.size + 1 {
    if follows_five_ones(result, at) { is_padding(result, at) }
  }

  last = data.last() else return []
  wire = stuffed(data[..data.size - 1]) + [last]
  if follows_five_ones(wire, wire.size) { wire + [false] } else { wire }
}

pub spec fn unstuffed(wire: [Bool]) -> List<Bool> {
  claim result.size <= wire.size

  last = wire.last() else return []
  data = unstuffed(wire[..wire.size - 1])
  if is_padding(wire, wire.size - 1) { data } else { data + [last] }
}

pub spec fn padding_in(wire: [Bool]) -> Int { wire.size - unstuffed(wire).size }

pub fn stuff(data: Bits) -> Bits {
  claim result.list() == stuffed(data.list())

  var wire = Bits.new(), ones = 0
  for i in 0..data.size {
    invariant 0 <= ones < 5 and ends_in_ones(wire.list(), ones)

    bit = data.at(i)
    wire.push(bit)
    ones = if bit { ones + 1 } else { 0 }
    if ones == 5 {
      wire.push(false)
      ones = 0
    }
  }

  wire
}

// A word has all six bits of "111110" if they start at one of this many places.
const step_size = word_size - 5

// Returns the bits from `from` up to `to`, without their padding. Each step copies all the bits up
// to the next padding, or most of a word if it has none.
pub fn unstuff(wire: Bits, from: Size, to: Size) -> Bits {
  require from <= to <= wire.size
  claim result.list() == unstuffed(wire.list()[from..to])

  spec body = wire.list()[from..to]
  var data = Bits.new(), at: Int = from
  while at < to {
    invariant from <= at and data.list() == unstuffed(body[..min(at, to) - from])

    // No padding belongs to ones that began before `at`, so the word needn't look back.
    invariant every i in at - from..at - from + 5 { not is_padding(body, i) }

    word = wire.word_at(at)
    run = find_padded_run(word)
    has_padding = run < step_size
    count = min(if has_padding { run + 5 } else { step_size }, to - at)
    proof unpadded_bits_are_kept(body, at - from, at - from + count)

    data.push_word(word, count)
    at += if has_padding { run + 6 } else { step_size }
  }

  data
}

// Returns how many of the bits from `from` up to `to` are padding, without copying any.
pub fn count_padding(wire: Bits, from: Size, to: Size) -> Size {
  require from <= to <= wire.size
  claim result == padding_in(wire.list()[from..to])

  spec body = wire.list()[from..to]
  var count: Size = 0, at: Int = from
  while at < to {
    invariant from <= at
      and count == padding_in(body[..min(at, to) - from])
      and count <= min(at, to) - from

    // As in `unstuff`, the word needn't look back.
    invariant every i in at - from..at - from + 5 { not is_padding(body, i) }

    word = wire.word_at(at)
    run = find_padded_run(word)
    has_padding = run < step_size
    proof unpadded_bits_are_kept(
      body,
      at - from,
      min(at + if has_padding { run + 5 } else { step_size }, to) - from,
    )

    at += if has_padding { run + 6 } else { step_size }
    if has_padding and at <= to { count += 1 }
  }

  count
}

// Returns where the first "111110" starts in a word, or `step_size` if none starts before that.
inline fn find_padded_run(word: u64) -> Size {
  claim result <= step_size
  claim result == step_size or is_padded_run(word, result)
  claim every k in 0..step_size { k >= result or not is_padded_run(word, k) }

  pairs = word & (word >> 1)
  runs = pairs & (pairs >> 2) & (word >> 4) & ~(word >> 5)
  (runs | (1 << step_size)).trailing_zeros()
}

// The rest of this file is only for the proofs.

pub proof fn unstuffing_undoes_stuffing(data: [Bool]) { claim unstuffed(stuffed(data)) == data }

// Padding can be counted in two parts, if the second looks back five bits.
pub proof fn padding_adds_up(wire: [Bool], middle: Int) {
  require 0 <= middle <= wire.size

  spec back = max(middle - 5, 0)
  claim padding_in(wire) == padding_in(wire[..middle]) + padding_in(wire[back..])
  claim padding_in(wire[back..]) <= wire.size - middle

  if middle < wire.size { padding_adds_up(wire[..wire.size - 1], middle) }
}

// It can be taken out in two parts in the same way.
pub proof fn unstuffing_goes_on(wire: [Bool], middle: Int) {
  require 5 <= middle <= wire.size
  claim unstuffed(wire[middle - 5..]).size >= 5
    and unstuffed(wire) == unstuffed(wire[..middle]) + unstuffed(wire[middle - 5..])[5..]

  if middle < wire.size { unstuffing_goes_on(wire[..wire.size - 1], middle) }
}

// Each bit of padding comes after five ones of its own.
pub proof fn padding_is_rare(wire: [Bool]) {
  decreases wire.size
  claim 6 * padding_in(wire) <= wire.size

  if is_padding(wire, wire.size - 1) {
    padding_is_rare(wire[..wire.size - 6])
  } else if wire.size > 0 {
    padding_is_rare(wire[..wire.size - 1])
  }
}

spec fn is_padded_run(word: u64, k: Int) -> Bool {
  has_bit(word, k)
    and has_bit(word, k + 1)
    and has_bit(word, k + 2)
    and has_bit(word, k + 3)
    and has_bit(word, k + 4)
    and not has_bit(word, k + 5)
}

// Whether the bits end in exactly this many ones.
spec fn ends_in_ones(wire: [Bool], count: Int) -> Bool {
  0 <= count <= wire.size
    and (every i in wire.size - count..wire.size { wire[i] })
    and (count == wire.size or not wire[wire.size - count - 1])
}

proof fn unpadded_bits_are_kept(wire: [Bool], from: Int, to: Int) {
  require 0 <= from <= to <= wire.size, every i in from..to { not is_padding(wire, i) }
  claim unstuffed(wire[..to]) == unstuffed(wire[..from]) + wire[from..to]
}
