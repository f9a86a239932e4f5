# deframer
A Stet package that recovers flag-delimited, bit-stuffed frames from a stream of bits.
