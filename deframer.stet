// Recovers flag-delimited, bit-stuffed frames from a stream of bits.

pub module
