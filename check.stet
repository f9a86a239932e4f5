// The link's sixteen-bit check, which follows a frame's payload, low byte first.

import crc { Crc }

// x^16 + x^14 + x^13 + x^11 + x^10 + x^8 + x^6 + x^5 + x^4 + x^3 + x + 1, which is 0x6d7b, with its
// bits reversed. It's x + 1 times a primitive polynomial. errors.stet proves what that catches.
pub const polynomial: u32 = 0xdeb6
pub const first_register: u32 = 0xffff

// Without this, a good frame with zero bytes added to it would still pass.
pub const final_mask: u16 = 0x5aa5

const tables = Crc.of(polynomial)

pub const check_size = 2

// The check, as it's worked out one bit at a time.
pub spec fn check_of(payload: [u8]) -> u16 {
  opaque

  u16.wrap(Crc.register_after(first_register, polynomial, payload, payload.size)) ^ final_mask
}

// A payload followed by its check.
pub spec fn sealed(payload: [u8]) -> List<u8> {
  payload + [u8.wrap(check_of(payload)), u8.wrap(check_of(payload) >> 8)]
}

// Whether some bytes are a payload followed by its check.
pub spec fn is_sealed(bytes: [u8]) -> Bool {
  bytes.size >= 2 and bytes == sealed(bytes[..bytes.size - 2])
}

pub fn seal(payload: [u8]) -> List<u8> {
  claim result == sealed(payload)

  var bytes = copy payload
  bytes.put_le16(compute(payload))
  bytes
}

pub fn passes(bytes: [u8]) -> Bool {
  claim result == is_sealed(bytes)

  if bytes.size < check_size { return false }
  end = bytes.size - check_size
  matches(advance(first_register, bytes[..end]), bytes[end], bytes[end + 1])
}

// Takes in the next bytes of a payload that comes in pieces, starting from `first_register`.
pub fn advance(register: u32, bytes: [u8]) -> u32 {
  claim result == Crc.register_after(register, polynomial, bytes, bytes.size)

  tables.update_portable(register, bytes)
}

// Whether these two bytes are the check of the payload that `register` has taken in.
pub fn matches(register: u32, low: u8, high: u8) -> Bool {
  expected = u16.wrap(register) ^ final_mask
  low == u8.wrap(expected) and high == u8.wrap(expected >> 8)
}

fn compute(payload: [u8]) -> u16 {
  claim result == check_of(payload)

  u16.wrap(advance(first_register, payload)) ^ final_mask
}

// The rest of this file is only for the proofs.

// The register once it has taken in these bytes, and no others.
pub spec fn register_of(bytes: [u8]) -> u32 {
  Crc.register_after(first_register, polynomial, bytes, bytes.size)
}

pub proof fn pieces_add_up(first: [u8], second: [u8]) {
  claim register_of(first + second)
    == Crc.register_after(register_of(first), polynomial, second, second.size)

  crc.register_after_prefix(first_register, polynomial, first + second, first.size, first.size)
  crc.register_after_split(first_register, polynomial, first + second, first.size, second.size)
}

// The register before the last two bytes is all that the check needs of the others.
pub proof fn register_decides(bytes: [u8]) {
  require bytes.size >= 2

  spec end = bytes.size - 2
  claim is_sealed(bytes) == matches(register_of(bytes[..end]), bytes[end], bytes[end + 1])
}
