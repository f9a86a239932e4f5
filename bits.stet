// A run of bits of any length, packed into bytes.

import cursor/low_bits

// How many bits are read or written in one step. A 64-bit load has this many at any bit offset.
pub const word_size = 56

// The first bit is the lowest bit of the first byte.
pub type Bits { pub readonly bytes: List<u8>, pub readonly size: Size }
  claim @bytes.size == (@size + 7) / 8
  // The last byte is filled up with zeros, so equal runs of bits are equal values.
  claim every i in @size..8 * @bytes.size { not bit_of(@bytes, i) }

pub type NotABit { pub readonly position: Size }

NotABit is Shown {
  fn text(self) -> Text {
    "the character at byte {@position} isn't 0, 1 or white space"
  }
}

// Bit `i` of some bytes, or false if they don't have that many.
pub spec fn bit_of(bytes: [u8], i: Int) -> Bool { low_bits.bit_at(bytes, i) == 1 }

// The first `count` bits of some bytes.
pub spec fn unpacked(bytes: [u8], count: Int) -> List<Bool> {
  opaque

  claim result.size == max(count, 0)
  claim every i in 0..count { result[i] == bit_of(bytes, i) }

  range_list(0, count).map(i => bit_of(bytes, i))
}

// The bits, in the form that claims use.
pub spec fn Bits.list(self) -> List<Bool> { unpacked(@bytes, @size) }

// The whole bytes that some bits make up. Any bits that are left over are ignored.
pub spec fn packed(bits: [Bool]) -> List<u8> {
  opaque

  claim result.size == bits.size / 8
  claim every i in 0..result.size { result[i] == byte_from(bits, 8 * i) }

  range_list(0, bits.size / 8).map(i => byte_from(bits, 8 * i))
}

spec fn byte_from(bits: [Bool], at: Int) -> u8 {
  weight(bits, at, 1)
    | weight(bits, at + 1, 2)
    | weight(bits, at + 2, 4)
    | weight(bits, at + 3, 8)
    | weight(bits, at + 4, 16)
    | weight(bits, at + 5, 32)
    | weight(bits, at + 6, 64)
    | weight(bits, at + 7, 128)
}

spec fn weight(bits: [Bool], at: Int, value: u8) -> u8 {
  if 0 <= at < bits.size and bits[at] { value } else { 0 }
}

pub proof fn packing_undoes_unpacking(bytes: [u8], count: Int) {
  require 0 <= count <= 8 * bytes.size
  claim packed(unpacked(bytes, count)) == bytes[..count / 8]
}

pub proof fn unpacking_undoes_packing(bits: [Bool]) {
  require bits.size % 8 == 0
  claim unpacked(packed(bits), bits.size) == bits

  prove every i in 0..bits.size { bit_of(packed(bits), i) == bits[i] }
}

pub proof fn packing_splits(bits: [Bool], count: Int) {
  require 0 <= 8 * count <= bits.size
  claim packed(bits[..8 * count]) == packed(bits)[..count]
  claim packed(bits[8 * count..]) == packed(bits)[count..]
}

pub fn Bits.new() -> Bits {
  claim result.list() == []

  Bits { bytes: [], size: 0 }
}

// Returns all the bits of some bytes, starting from the lowest bit of each.
pub fn Bits.of(take bytes: List<u8>) -> Bits {
  claim result.bytes == bytes and result.size == 8 * bytes.size

  size = 8 * bytes.size
  Bits { bytes, size }
}

// Reads bits that are written in order, as in "01111110 101". White space is ignored.
pub fn Bits.parse(text: Str) -> Bits fails NotABit {
  var bits = Bits.new()
  for position, character in text.bytes {
    if character is '0' | '1' {
      bits.push(character == '1')
    } else if not character.is_space() {
      fail NotABit { position }
    }
  }

  bits
}

Bits is Equal

Bits is Shown {
  fn text(self) -> Text {
    var digits = ""
    for i in 0..@size {
      digits.push(if @at(i) { '1' } else { '0' })
    }

    digits
  }
}

// Returns whether bit `i` is a one.
pub inline fn Bits.at(self, i: Size) -> Bool {
  require i < @size
  claim result == @list()[i]

  (@bytes[i / 8] >> (i % 8)) & 1 == 1
}

// Returns a copy of the bits from `from` up to `to`.
pub fn Bits.slice(self, from: Size, to: Size) -> Bits {
  require from <= to <= @size
  claim result.list() == @list()[from..to]

  var part = Bits.new()
  part.extend_from(self, from, to)
  part
}

pub fn Bits.push(edit self, bit: Bool) {
  claim @list() == (old self).list() + [bit]

  @push_word(if bit { 1 } else { 0 }, 1)
}

pub fn Bits.extend(edit self, more: Bits) {
  claim @list() == (old self).list() + more.list()

  @extend_from(more, 0, more.size)
}

internal fn Bits.extend_from(edit self, source: Bits, from: Size, to: Size) {
  require from <= to <= source.size
  claim @list() == (old self).list() + source.list()[from..to]

  var at = from
  while at < to {
    invariant from <= at <= to and @list() == (old self).list() + source.list()[from..at]

    count = min(to - at, word_size)
    @push_word(source.word_at(at), count)
    at += count
  }
}

// Returns where the last zero is, of the bits from `from` up to `to`.
internal fn Bits.last_zero(self, from: Size, to: Size) -> Size? {
  require to <= @size
  claim if result is some(zero) { from <= zero < to and not @list()[zero] }
  claim every i in (result else from - 1) + 1..to { @list()[i] }

  for i in reverse from..to {
    if not @at(i) { return i }
  }

  none
}

// Removes the first `8 * count` bits.
internal fn Bits.drop_bytes(edit self, count: Size) {
  require 8 * count <= @size
  claim @list() == (old self).list()[8 * count..]

  @bytes.remove_range(0, count)
  @size -= 8 * count
  prove every i in 0..8 * @bytes.size { bit_of(@bytes, i) == bit_of(old @bytes, i + 8 * count) }
}

// Frees the room that was allocated for bits that are gone.
internal fn Bits.shrink_to_fit(edit self) {
  claim @list() == (old self).list()

  @bytes.shrink_to_fit()
}

// Returns the whole bytes, without any bits that are left over.
internal fn Bits.into_whole_bytes(take self) -> List<u8> {
  claim result == packed(@list())

  count = @size / 8
  var bytes = take @bytes
  bytes.truncate(count)
  bytes
}

// Returns a word whose lowest `word_size` bits are those from `from` on, with zeros past the end.
internal inline fn Bits.word_at(self, from: Size) -> u64 {
  claim every k in 0..word_size {
    has_bit(result, k) == (from + k < @size and @list()[from + k])
  }

  low_bits.peek_at(@bytes, from)
}

// Appends the lowest `count` bits of a word.
internal inline fn Bits.push_word(edit self, word: u64, count: Size) {
  require count <= word_size
  claim @size == old @size + count
  claim @list()[..old @size] == (old self).list()
  claim every k in 0..count { @list()[old @size + k] == has_bit(word, k) }

  (whole, used) = (@size / 8, @size % 8)
  last = if used == 0 { u8(0) } else { @bytes[whole] }

  replace_end(edit @bytes, whole, joined(last, used, word, count), (used + count + 7) / 8)
  @size += count
}

// Replaces the bytes from `from` on with the lowest `count` bytes of a word.
inline fn replace_end(edit bytes: List<u8>, from: Size, word: u64, count: Size) {
  require from <= bytes.size, count <= 8
  claim bytes.size == from + count
  claim every i in 0..8 * bytes.size {
    bit_of(bytes, i)
      == (if i < 8 * from { bit_of(old bytes, i) } else { has_bit(word, i - 8 * from) })
  }

  bytes.truncate(from)
  bytes.put_le64(word)
  proof low_bits.stored_word_matches(word, bytes, from)
  bytes.truncate(from + count)
}

// Returns the lowest `used` bits of a byte, and above them the lowest `count` bits of a word.
inline fn joined(byte: u8, used: Size, word: u64, count: Size) -> u64 {
  require used < 8, count <= word_size
  claim every k in 0..64 {
    has_bit(result, k)
      == (if k < used { has_bit(byte, k) } else { k < used + count and has_bit(word, k - used) })
  }

  (u64(byte) & ((u64(1) << used) - 1)) | ((word & ((u64(1) << count) - 1)) <<% used)
}
