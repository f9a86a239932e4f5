// Says which errors the check is sure to catch, and proves that it does. Only proofs use this.

import crc { Crc }
import ./bits { unpacked }
import ./check { final_mask, first_register, is_sealed, polynomial }

// The check misses two flips that are this far apart.
pub const period = 32_767

// The places where two runs of bits differ, among their first `count`, in order.
pub spec fn flips(sent: [Bool], received: [Bool], count: Int) -> List<Int> {
  require count <= sent.size, count <= received.size
  claim every at in result { 0 <= at < count and sent[at] != received[at] }
  claim every at in 0..count { sent[at] == received[at] or result.has(at) }
  claim every i in 1..result.size { result[i - 1] < result[i] }

  if count <= 0 { return [] }
  earlier = flips(sent, received, count - 1)
  if sent[count - 1] == received[count - 1] { earlier } else { earlier + [count - 1] }
}

// Whether there's an odd number of flips, or they lie within 16 bits, or there are two that are
// less than `period` apart.
pub spec fn is_sure_to_be_caught(places: [Int]) -> Bool {
  if places.size == 0 { return false }
  distance = places[places.size - 1] - places[0]
  places.size % 2 == 1 or distance < 16 or places.size == 2 and distance < period
}

pub spec fn flips_in_bytes(sent: [u8], received: [u8]) -> List<Int> {
  count = 8 * min(sent.size, received.size)
  flips(unpacked(sent, count), unpacked(received, count), count)
}

pub proof fn errors_are_caught(sent: [u8], received: [u8]) {
  require is_sealed(sent), received.size == sent.size
  require is_sure_to_be_caught(flips_in_bytes(sent, received))
  claim not is_sealed(received)

  count = 8 * sent.size
  gap_stays_open(unpacked(sent, count), unpacked(received, count), count)
  bytes_are_fed_by_bits(sent, sent.size)
  bytes_are_fed_by_bits(received, sent.size)
  sealed_bytes_leave_residue(sent)
  if is_sealed(received) { sealed_bytes_leave_residue(received) }
}

// The rest of this file is the proof. All sealed bytes leave the same value in the CRC's register,
// so it's enough that the sender's and the receiver's registers end up different.

spec fn shifted(register: u32) -> u32 { Crc.shift_one_bit(register, polynomial) }

spec fn fed(register: u32, bit: Bool) -> u32 {
  shifted(if bit { register ^ 1 } else { register })
}

spec fn register_after(bits: [Bool], count: Int) -> u32 {
  require count <= bits.size
  claim result < 0x1_0000

  if count <= 0 { first_register } else { fed(register_after(bits, count - 1), bits[count - 1]) }
}

// The bits in which the two registers differ. It depends only on where the flips are.
spec fn gap(sent: [Bool], received: [Bool], count: Int) -> u32 {
  require count <= sent.size, count <= received.size
  claim result < 0x1_0000

  if count <= 0 { return 0 }
  fed(gap(sent, received, count - 1), sent[count - 1] != received[count - 1])
}

proof fn gap_is_between_registers(sent: [Bool], received: [Bool], count: Int) {
  require count <= sent.size, count <= received.size
  claim gap(sent, received, count) == register_after(sent, count) ^ register_after(received, count)

  if count > 0 {
    last = count - 1
    gap_is_between_registers(sent, received, last)
    feeding_is_linear(
      register_after(sent, last),
      sent[last],
      register_after(received, last),
      received[last],
    )
  }
}

proof fn feeding_is_linear(a: u32, a_bit: Bool, b: u32, b_bit: Bool) {
  claim fed(a ^ b, a_bit != b_bit) == fed(a, a_bit) ^ fed(b, b_bit)
}

proof fn gap_stays_open(sent: [Bool], received: [Bool], count: Int) {
  require count <= sent.size, count <= received.size
  require is_sure_to_be_caught(flips(sent, received, count))
  claim gap(sent, received, count) != 0
  claim register_after(sent, count) != register_after(received, count)

  gap_is_between_registers(sent, received, count)
  if sent[count - 1] == received[count - 1] {
    gap_stays_open(sent, received, count - 1)
    only_one_cancels(gap(sent, received, count - 1), false)
  } else {
    gap_has_parity_of_flips(sent, received, count)
    gap_outlasts_burst(sent, received, count)
    gap_after_one_flip(sent, received, count - 1)
    one_returns_late()
  }
}

proof fn only_one_cancels(register: u32, bit: Bool) {
  require register < 0x1_0000
  claim (fed(register, bit) == 0) == (register == (if bit { 1 } else { 0 }))
}

spec fn has_odd_bits(register: u32) -> Bool {
  byte = register ^ (register >> 8)
  nibble = byte ^ (byte >> 4)
  pair = nibble ^ (nibble >> 2)
  (pair ^ (pair >> 1)) & 1 == 1
}

// This holds because x + 1 divides the polynomial.
proof fn gap_has_parity_of_flips(sent: [Bool], received: [Bool], count: Int) {
  require count <= sent.size, count <= received.size
  claim has_odd_bits(gap(sent, received, count)) == (flips(sent, received, count).size % 2 == 1)

  if count > 0 {
    last = count - 1
    gap_has_parity_of_flips(sent, received, last)
    feeding_adds_parity(gap(sent, received, last), sent[last] != received[last])
  }
}

proof fn feeding_adds_parity(register: u32, bit: Bool) {
  require register < 0x1_0000
  claim has_odd_bits(fed(register, bit)) == (has_odd_bits(register) != bit)
}

// The first flip sets the gap's top bit, which takes 16 shifts to leave.
proof fn gap_outlasts_burst(sent: [Bool], received: [Bool], count: Int) {
  require count <= sent.size, count <= received.size

  spec places = flips(sent, received, count)
  claim if places.size == 0 { gap(sent, received, count) == 0 }
  claim if places.size > 0 and count - places[0] <= 16 {
    gap(sent, received, count) >> (16 - (count - places[0])) != 0
  }

  if count > 0 {
    last = count - 1
    gap_outlasts_burst(sent, received, last)
    earlier = flips(sent, received, last)
    if earlier.size > 0 and count - earlier[0] <= 16 {
      top_bit_falls_slowly(
        gap(sent, received, last),
        sent[last] != received[last],
        16 - (count - earlier[0]),
      )
    }
  }
}

proof fn top_bit_falls_slowly(register: u32, bit: Bool, place: Int) {
  require register < 0x1_0000, 0 <= place < 15, register >> (place + 1) != 0
  claim fed(register, bit) >> place != 0
}

proof fn gap_after_one_flip(sent: [Bool], received: [Bool], count: Int) {
  require count <= sent.size, count <= received.size

  spec places = flips(sent, received, count)
  claim if places.size == 0 { gap(sent, received, count) == 0 }
  claim if places.size == 1 {
    gap(sent, received, count) == Crc.shift_bits(1, polynomial, count - places[0])
  }
}

// A register of 1 isn't 1 again in fewer than this many shifts.
type Cycle { shifts: Int }
  claim every fewer in 1..@shifts { Crc.shift_bits(1, polynomial, fewer) != 1 }

// There are too many shifts for the prover to follow, so the build runs them.
const cycle = find_cycle()

fn find_cycle() -> Cycle {
  var register: u32 = 1
  for shifts in 1..0x1_0000 {
    invariant register == Crc.shift_bits(1, polynomial, shifts - 1)

    // This is what becomes the claim on Cycle.
    invariant every fewer in 1..shifts { Crc.shift_bits(1, polynomial, fewer) != 1 }

    register = (register >> 1) ^ (if register & 1 == 1 { polynomial } else { 0 })
    if register == 1 { return Cycle { shifts } }
  }

  Cycle { shifts: 0x1_0000 }
}

proof fn one_returns_late() {
  claim every shifts in 1..period { Crc.shift_bits(1, polynomial, shifts) != 1 }

  prove cycle.shifts == period
}

proof fn bytes_are_fed_by_bits(bytes: [u8], count: Int) {
  require 0 <= count <= bytes.size
  claim Crc.register_after(first_register, polynomial, bytes, count)
    == register_after(unpacked(bytes, 8 * bytes.size), 8 * count)

  if count > 0 {
    bits = unpacked(bytes, 8 * bytes.size)
    (byte, at) = (bytes[count - 1], 8 * (count - 1))
    bytes_are_fed_by_bits(bytes, count - 1)
    byte_is_fed_by_bits(bits, at, byte, 8)
  }
}

// The CRC takes in a whole byte at once, and its bits wait their turn in the register.
proof fn byte_is_fed_by_bits(bits: [Bool], at: Int, byte: u8, count: Int) {
  require 0 <= at, at + 8 <= bits.size, 0 <= count <= 8
  require every k in 0..8 { bits[at + k] == has_bit(byte, k) }
  claim Crc.shift_bits(register_after(bits, at) ^ u32(byte), polynomial, count)
    == register_after(bits, at + count) ^ (u32(byte) >> count)

  if count > 0 {
    byte_is_fed_by_bits(bits, at, byte, count - 1)
    waiting_bit_is_fed(register_after(bits, at + count - 1), byte, count - 1)
  }
}

proof fn waiting_bit_is_fed(register: u32, byte: u8, k: Int) {
  require 0 <= k < 8
  claim shifted(register ^ (u32(byte) >> k))
    == fed(register, has_bit(byte, k)) ^ (u32(byte) >> (k + 1))
}

proof fn sealed_bytes_leave_residue(bytes: [u8]) {
  require is_sealed(bytes)
  claim Crc.register_after(first_register, polynomial, bytes, bytes.size)
    == byte_fed(byte_fed(u32(final_mask), 0), 0)

  end = bytes.size - 2
  crc.register_after_prefix(first_register, polynomial, bytes, end, end)
  register_is_narrow(bytes, end)
  register = Crc.register_after(first_register, polynomial, bytes, end)
  sum = check.check_of(bytes[..end])
  check_cancels_register(register, sum)
}

spec fn byte_fed(register: u32, byte: u8) -> u32 {
  Crc.shift_bits(register ^ u32(byte), polynomial, 8)
}

proof fn register_is_narrow(bytes: [u8], count: Int) {
  require 0 <= count <= bytes.size
  claim Crc.register_after(first_register, polynomial, bytes, count) < 0x1_0000

  bytes_are_fed_by_bits(bytes, count)
}

proof fn check_cancels_register(register: u32, sum: u16) {
  require register < 0x1_0000, sum == u16.wrap(register) ^ final_mask
  claim byte_fed(byte_fed(register, u8.wrap(sum)), u8.wrap(sum >> 8))
    == byte_fed(byte_fed(u32(final_mask), 0), 0) by bits
}
