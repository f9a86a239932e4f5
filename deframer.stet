// Recovers flag-delimited, bit-stuffed frames from a stream of bits.

pub module

must be proved

import ./bits

pub type Bits = bits.Bits
pub type NotABit = bits.NotABit
