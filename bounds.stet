// Says how many bits a deframer can hold, and why. Only claims use this.

// Bits are let go a whole byte at a time, so up to this many are held that aren't needed.
pub const byte_slack = 7

// What `cut_short` can leave held. It does nothing if the bits since the flag are up to 5 idle ones
// and the first 7 bits of the next flag, and `byte_slack` comes on top of those.
pub const most_held_after_cut = 19

// What a deframer can hold if it has this limit. A frame that fits has at most 8 * largest + 23
// bits with its check and any stray bits, and padding adds at most a fifth. With the 7 bits that
// could start a mark, and `byte_slack`, that's under 9.6 * largest + 42, which is rounded up here.
// Of a frame that's too long, only the last few bits are held.
pub spec fn most_held_with(largest: Int) -> Int { 10 * largest + 64 }
