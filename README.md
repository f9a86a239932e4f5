# deframer
This Stet package turns the bits that a logic probe captured on a bit-stuffed serial link back into
the payloads that were sent, and tells you whether any were lost. The capture can start at any bit,
and can arrive all at once or in chunks. A frame that fails its check is dropped and counted.

It's proved that an undamaged frame gives back its payload, unless that's over a limit that you set.
It's also proved that chunks make no difference, that bytes which fail their check are withheld
unless you ask for them, and that a limit bounds the buffer. It's only tested that the proofs' idea
of a frame matches the link, and that the package is fast. "What's proved" and "What's only tested",
near the end, give the exact lists.

## Reading a capture
Add the package to your project with `stet add PATH_TO_THIS_FOLDER lab/deframer`. It needs no
grants. Then put this in src/main.stet, and run it with `stet run src/main.stet`:

```stet
import lab/deframer { Bits }

fn main() {
  // The probe caught "Hi", "Hey" and "Bye", but the cable flipped a bit of "Hey".
  capture = Bits.of([
    0xf5, 0x43, 0x4a, 0x93, 0x47, 0xf0, 0xf3, 0x43, 0xaa, 0xcb, 0xab, 0x53, 0xf0, 0xf3, 0x13, 0xca,
    0x2b, 0x13, 0x6b, 0xf7, 0xfb,
  ])

  whole = deframer.deframe(capture)
  for report in whole.reports {
    if report.payload() is some(bytes) {
      Console.print("received {bytes.utf8_lossy()}")
    } else {
      Console.print("lost {report}")
    }
  }

  Console.print("{whole.spoiled_count} spoiled, {whole.skipped_count} skipped")
}
```

It prints this:

```text
received Hi
lost bits 59..99: closed by a flag, dropped
received Bye
1 spoiled, 0 skipped
```

There's a report for each frame, and `report.payload()` gives its bytes only if nothing at all was
wrong with it. **To see whether anything was lost, look at both `spoiled_count` and
`skipped_count`,** since a frame can be lost without getting a report. "Watching for losses" says
what they can and can't show.

`Bits.of` reads each byte lowest bit first. If your probe packs them the other way, call
`reverse_bits()` on each.

## Reading a capture in chunks
A `Deframer` takes a capture in chunks of any size, and reports each frame as it ends. Call `finish`
when the capture is over. **To bound memory, give it the largest payload that you expect.** Without
that a frame can be any size, so a line that sticks at zero after a flag is buffered without end.

```stet
import lab/deframer { Bits, Deframer }

fn main() {
  var capture = Bits.parse("101")  // The probe started in the middle of something.
  capture.extend(deframer.encode("hello"))

  var link = Deframer.new(largest_payload: 256)
  for chunk in [capture.slice(0, 20), capture.slice(20, capture.size)] {
    for report in link.push(chunk) {
      if report.payload() is some(bytes) {
        Console.print("{bytes.utf8_lossy()} at bit {report.offset}")
      }
    }
  }

  for report in link.finish() { Console.print("{report}") }
  Console.print("{link.spoiled_count} spoiled, {link.skipped_count} skipped")
}
```

```text
hello at bit 11
0 spoiled, 0 skipped
```

For a longer example, demo/main.stet reads a noisy capture as a gateway and as a bench tool. Build
it with `stet build demo/main.stet -o tmp/demo`, and run `tmp/demo`.

## Words that this page uses
- A **flag** is the bits `01111110`. A **frame** is a **payload** and its 16-bit **check**, between
  two flags.
- **Padding** is the zero that a sender puts after every five ones in a frame, so that nothing in it
  looks like a flag.
- An **abort** is seven ones in a row, which end a frame early.
- An **idle line** is any number of ones between two flags, with no zero among them.
- A **lull** begins at seven ones in a row, and lasts up to the next flag or the end of the capture.
  Nothing that arrives in a lull is reported.
- A **limit** is the `largest_payload` that you gave, in bytes. A frame that's over it is **too
  long**, and any other **fits**.
- **The marked call** is `deframer.accepting_damaged()`. It makes the only kind of deframer that
  gives out bytes which failed their check. It's marked `restricted`, so a program can forbid it.

## Watching for losses
The counts to watch are `spoiled_count` and `skipped_count`, which are the same with or without the
marked call. `dropped_count` and `too_long_count` are separate parts of `spoiled_count`, so don't
add them to it. All four start at 0, and `finish` keeps them.

`spoiled_count` goes up for each report that has no `payload()`, even one that passed its check and
only ended badly.

`skipped_count` shows the frames that got no report. One flip can spoil a frame's opening flag, or
turn its first seven bits into ones, and then the frame is skipped as part of a lull.
- Any seven ones begin a lull, whether they're an abort, an idle line or the capture's first bits.
  `cut_short` neither begins nor ends one.
- A lull counts once if it has any zero in it, when the last bit of the next flag arrives or at
  `finish`. There, a last zero with six ones or fewer after it is left out, since it could start a
  flag.
- A lull may be any length, and no more than 14 bits of it are held.

There are some things that the counts can't show:
- **How many frames were lost.** One lull or one spoiled report can hide several. One frame can also
  count more than once, as when it's aborted and what's left of it is skipped. Noise on an idle line
  counts too, though no frame was lost.
- **A loss that's still going on.** A line that sticks at zero in a lull isn't counted until a flag
  comes or you call `finish`. Nor is one that sticks in a frame, but with a limit,
  `is_overflowing()` shows that.
- **A frame that leaves no zero outside a flag,** as on a line that sticks at one, or one that the
  probe never captured.
- **Anything before the capture's first flag or seven ones,** since it may start in the middle of a
  frame. Those bits get no report either.
- **What follows a call of `cut_short`,** up to the next flag or seven ones. The frame that was cut
  short counts once, as spoiled.
- **A wrong payload that passes its check.** See "What the check catches". Some payloads are far
  likelier to than others.

## The calls
| Call | What it does |
|-|-|
| `Bits.of(bytes)`, `Bits.parse("0111 1110")` | Makes a run of bits, which has `size`, `bytes`, `at`, `slice`, `push` and `extend`. |
| `deframe(bits)` | Reads a whole capture. It returns a `Deframed`, which has the `reports` and the four counts below, as a new deframer would give them once it had finished. |
| `Deframer.new()` | Starts a capture that comes in chunks. |
| `Deframer.new(largest_payload: n)`, `deframe(bits, largest_payload: n)` | Does either of those with a limit of `n` bytes. See "A largest payload". |
| `accepting_damaged()` | Starts a capture whose damaged bytes are given out too. This is the marked call. See "Damaged frames". |
| `link.push(bits)` | Reports the frames that end in this chunk. |
| `link.finish()` | Reports the frame that the end of the capture cuts short, if any. The next `push` starts a new capture. |
| `link.dropped_count` | Counts the frames that were dropped for failing their check. |
| `link.spoiled_count` | Counts the reports that had no `payload()`, for any reason. |
| `link.skipped_count` | Counts the lulls in which something was skipped. |
| `link.too_long_count` | Counts the frames that were over the limit. |
| `link.is_overflowing()` | Says whether the frame that's arriving is over the limit so far. |
| `link.held_bits()` | Says how many bits are buffered. |
| `link.cut_short()` | Gives up on the frame that's arriving, if any, and reports it. The capture goes on. |
| `encode(payload)` | Returns a frame as it goes on the wire, with both flags. |

## Reports
A frame's bits are those from `report.offset` up to `report.end`, without the flags, counting from
the start of the capture. If a report has no `payload()`, match on these fields to learn why:

| `ending` | The frame was followed by |
|-|-|
| `:flag` | a flag, after a whole number of bytes |
| `:stray_bits(n)` | a flag, `n` bits after its last whole byte |
| `:aborted` | seven ones |
| `:cut_short` | the end of the capture, or your call of `cut_short` |

| `contents` | Its whole bytes |
|-|-|
| `:checked(payload)` | passed the check, which has been taken off |
| `:dropped` | failed the check, and are withheld |
| `:damaged(bytes)` | failed the check, and are all here, with whatever stood in the check's place |
| `:too_long(long)` | were over the limit, and aren't kept. There were `long.size` of them, check included. For `long.first_byte`, see "Who sent it" |

An idle line gets no report and no count, however long it is, even after the marked call. Nor is a
frame cut short if the capture stops, or you call `cut_short`, when all that has come since a flag
is ones, or up to five ones and what could be the start of the next flag.

## Damaged frames
A bench tool that's diagnosing a cable can see the bytes that failed their check, by making the
marked call, `deframer.accepting_damaged()`, in place of `Deframer.new()`. Only its deframer reports
`:damaged`, which it does in place of `:dropped`, and of a first byte that's `:withheld`. The call
takes a `largest_payload` too.

A gateway can forbid the marked call in its package.stet. Any use of it then stops the build, with a
limit or without:

    limits
      nobody may use lab/deframer.accepting_damaged

## A largest payload
With a limit of n bytes, a frame is too long if it has more than n + 2 whole bytes once its padding
is out, however it ends and whether or not its check would pass. It's reported when and where it
would be with no limit, but with no payload, and no byte but the first, even after the marked call:

    bits 56..96: closed by a flag, too long (5 bytes, first byte 48)

It counts as spoiled and as too long, and never as dropped. Every other report is the same as with
no limit, and so is `skipped_count`.

### Memory
With a limit of n bytes, a deframer holds at most `10 * n + 64` bits after any call, whatever
arrives and however big the chunks are. Any n from 0 up works, nothing is reserved ahead, and
`finish` keeps the limit.

That bound, like `held_bits()`, only counts the bits in the buffer. It leaves these out:
- **The reports.** A big chunk of tiny frames can give reports that take some 60 times its size, or
  over 70 after the marked call. Smaller chunks avoid that.
- **Copies of the chunk.** `push` makes up to three while it runs.
- **The buffer's spare room,** which stays within a few times the bound. With no limit, that room
  stays allocated until a frame is cut short or you call `finish`.
- **The few bytes that sum up a frame that's too long.**

### A line that's stuck
A line that's stuck gives no report until it recovers. To hear of it sooner, do this after each
`push`:

    if link.is_overflowing() { reports.append(link.cut_short()) }

`is_overflowing()` is true just when `cut_short` would report a frame as too long. That counts any
part of the closing flag that has come, so a frame that ends badly can overflow and then turn out to
fit. An undamaged frame that fits never overflows. If you give up on frames like this, your chunks
decide where each one is cut.

### Who sent it
If each payload begins with its sender's address, this logs who sent a frame that's too long. It
writes the address in hex, as a report's text does.

```stet
import lab/deframer { Deframer }

fn main() {
  var link = Deframer.new(largest_payload: 2)
  for report in link.push(deframer.encode([0x48, 0x65, 0x79])) {
    if report.contents is :too_long(long) {
      if long.first_byte is :checked(sender) {
        Log.line("device {sender.hex(2)} sent a payload of {long.size - 2} bytes")
      } else {
        Log.line("{long.size} bytes came that failed their check, so the sender isn't known")
      }
    }
  }
}
```

```text
device 48 sent a payload of 3 bytes
```

The first byte is the first eight bits after the opening flag, with the padding out. It could be
the one that was damaged, so the whole frame is checked as it goes by, however long it is and
however it ends:

| `long.first_byte` | The check | As text |
|-|-|-|
| `:checked(byte)` | passed | `too long (5 bytes, first byte 48)` |
| `:withheld` | failed | `too long (5 bytes)` |
| `:damaged(byte)` | failed, and you made the marked call | `too long (5 bytes, first byte 48, DAMAGED)` |

**A frame that ends before its check has come nearly always fails it,** as when it's aborted part
of the way, or you give up on it because it's overflowing. So to learn the sender, let the frame
end. The limit bounds memory all the same.

## The link
A frame goes on the wire as a flag, the payload, the check and another flag. Each byte goes lowest
bit first, and between the flags a zero is put after every five ones.

The check is a 16-bit CRC of the payload, sent low byte first. Its polynomial is 0x6d7b, reflected,
its initial value is 0xffff, and its final XOR is 0x5aa5. For "123456789" it's 0x8e4c.

## Saving frames as bytes
**Don't save a frame's `bytes` as they are.** A frame needn't be a whole number of bytes, and
`bytes` fills the last one with zeros. When they're read back, those can't be told from noise, so
they can be reported and counted as frames that were lost. Fill it with ones, which are an idle
line:

```stet
var wire = deframer.encode([0xff, 0xff])
while wire.size % 8 != 0 { wire.push(true) }
saved.extend(wire.bytes)  // 7e df f7 2d d5 f2 fb
```

Any number of frames that are saved like this read back from `Bits.of(saved)` with every count at 0.

## What the check catches
The check is about a frame's bytes, after the padding is taken out. If the right number of bytes
arrive, it always catches these errors in the payload and the check together:
- any odd number of flipped bits
- any flipped bits that lie within 16 in a row
- two flipped bits that are less than 32,767 apart, as any two are if the payload has at most
  4,093 bytes

On the cable, that covers flips between the flags **only if they don't make, break or lengthen a run
of five ones.** Any other flip changes the padding or where the frame ends, and so does a lost or
extra bit. Then nothing is guaranteed, even for one bit.

Each of these errors is outside the guarantee, and delivers a wrong payload as good:
- Flip bit 43 of the encoded payload `48 69 f2 08 76 21`. That makes a flag, and `48 69` comes out,
  since `f2 08` is its check.
- Flip bits 8 and 32,775 of an encoded payload of 4,200 zero bytes. They're 32,767 apart. **A limit
  of 4,093 or less keeps this error out of any payload,** since a frame with room for it is too
  long. That frame still passes its check, so its first byte is given, and here it's wrong.
- Hold the line at zero for exactly 7,322 bytes between two flags. Unless the limit rules it out,
  that gives a payload of 7,320 zeros.

As an estimate, one randomly garbled frame in 65,536 passes by chance. The check doesn't stop
forgery.

### Payloads that the estimate doesn't cover
For some ordinary payloads, one fault **always** makes exactly another good frame, which no receiver
could tell from one that was sent.

**The check misses a zero byte after a leading `ff ff`.** If `ff ff 00 00 00 2a` loses bits 32..40,
it's delivered as `ff ff 00 00 2a`, with every count at 0. Any number of zero bytes can be lost or
added there, since each leaves the CRC as it was. After `ff fe`, the same loss is caught.
- That's so wherever the payload up to the zeros has the check 0x5aa5 or 0xce7e. Of two-byte starts,
  those are `ff ff` and `24 6b`.
- Each other byte that has an even number of ones is missed after two starts of its own. For a
  run of `ff`, they're `b6 73` and `6d e7`.

To guard against this, a sender can begin each payload with its size, or give its payloads a fixed
size. The receiving program then has to refuse a payload of any other size. Starting with something
other than `ff ff` or `24 6b` only protects the zeros that come next.

**A payload that starts with `5a a5` can deliver an empty one.** That common sync word is also the
empty payload's check. If the next byte is `3e`, `5e`, `6e`, `76`, `7a`, `7c`, `be` or `fc`, one
flip turns it into a flag. So with bit 27 flipped, `5a a5 76 01 02` gives an empty payload as good,
and the rest is dropped, which counts as spoiled. It can happen at a frame's end too, if its own
check is `5a a5` and the eight bits before that are one flip from a flag, as in `f3 6e 76`.

To guard against this, a sender can use another sync word, or follow it with another byte. If it
never sends an empty payload, the receiving program can refuse those, which covers both ends.

## What's proved
Each line ends with the functions whose claims say so. Most are laws, which are in the file that the
group names. A name with a dot is the package's own code, and begins with its module or its type. In
these rules, a frame is what model.stet defines and a lull is what lull_model.stet defines. The
proofs assume the claims of Stet's own libraries, such as its CRC.

**Frames,** in laws/frames.stet
- An encoded payload comes back exactly, at the right offset, whatever bits come before and after
  it. If it's over the limit, its size and its first byte come back instead. (`round_trip`)
- Each frame is reported once, in order, with the right offset and ending. (`deframer.deframe`,
  `Deframer.push`, `Deframer.finish`)
- Any bits between two flags are reported, however garbled, if they have a zero and don't have six
  ones in a row. (`between_flags`)
- However a capture is split into chunks, it gives the same reports and the same four counts, with
  or without a limit. Without the marked call, those are the ones that `deframe` gives.
  (`chunks_make_no_difference`, `one_call_gives_the_same`)
- The word-at-a-time scanner finds the same flags and aborts as a bit-by-bit scan.
  (`scanner.next_mark`)

**Damage,** in laws/damage.stet
- Without the marked call, nothing is reported as `:damaged`. Any payload or first byte comes from a
  frame that was on the wire at that place, and that passed its check. (`without_the_marked_call`)
- A frame that fits is `:checked` if it passes its check. Otherwise it's `:dropped`, or `:damaged`
  after the marked call. (`Deframer.push`, by `frame.describes`)
- The errors that "What the check catches" guarantees always fail the check, for every payload. That
  includes its flips on the cable, which must be between the flags and leave the runs of five ones
  as they were. (`passes_in_place_of`, `flipped_on_cable`, `flipped_and_too_long`)
- With a limit of 4,093 or less, two such flips never give a payload, however far apart they are.
  (`flipped_twice`)

Other errors can pass the check, so `:checked` doesn't prove that a payload or a first byte is what
was sent.

**A limit of n bytes,** in laws/limit.stet
- A frame is `:too_long` just when it has more than n + 2 whole bytes, so no payload is ever over
  the limit. (`Deframer.push`, by `frame.describes`, and `with_and_without_limit`)
- Only the contents of those frames differ from what the same calls would report with no limit.
  (`with_and_without_limit`)
- A first byte is always the reported frame's own, and never left from an earlier frame or capture.
  It's `:checked` if that frame passes its check. Otherwise it's `:withheld`, or `:damaged` after
  the marked call. (`Deframer.push`, by `frame.is_first_byte`)
- `is_overflowing()` is true just when `cut_short` would report a frame as too long.
  (`overflowing_foretells_the_cut`)

**Counts,** in laws/counts.stet
- `dropped_count` counts the reports that are `:dropped`, `too_long_count` those that are
  `:too_long`, and `spoiled_count` those that have no `payload()`. (`Deframer.push`,
  `Deframer.cut_short` and `Deframer.finish`, by count_model.stet)
- `skipped_count` counts the lulls in which something was skipped, as each ends. Chunks, calls of
  `cut_short`, a limit and the marked call make no difference to it. (`skipped_with_cuts`)
- Undamaged frames that fit, with any number of ones before, between and after them, give their
  payloads and no other report. They add to no count, if you don't call `cut_short`. (`clean_line`)
- If you finish a capture without calling `cut_short`, each zero after its first flag or seven ones
  was in a flag, a reported frame or a counted lull. The one exception is a last zero that could
  start a flag. (`with_counts`)
- So if `spoiled_count` and `skipped_count` are then both 0, each of those zeros was in a flag or in
  a frame that gave its payload. (`with_counts`)

Good reports alone don't prove that nothing was lost. That takes `skipped_count` too.

**Memory,** in laws/memory.stet
- With a limit of n bytes, at most `10 * n + 64` bits are held after any call. (`held_after`)
- `held_bits()` is the size of the buffer. That's at most seven more than the bits since the last
  flag, or 14 if that's more or no frame is open. It's smaller than the frame that's arriving only
  if that frame is too long. (`Deframer.held_bits`)
- With no limit and no marked call, you can call `cut_short` whenever more than b bits are held, for
  any b from 19 up. You then never hold more than b bits and one chunk. Each frame is still reported
  once, at its offset, and as usual if it takes at most b bits with its flags. (`most_held`,
  `cut_when_full`)

These count only the bits in the buffer. "Memory", under "A largest payload", lists what they leave
out.

**Crashes**
- Deframing always ends, and no bits can crash it, unless memory runs out or a count reaches 2^63.
  It's up to the caller to stay in range: a negative limit panics, and so does `Bits.at` or
  `Bits.slice` outside the bits. (The `must` lines at the top of deframer.stet)

## What's only tested
These are covered by tests, and by no proof:
- That model.stet and lull_model.stet are a fair reading of the link. Noisy captures are compared
  with a slow receiver that shares no code with them, and `encode` with a slow sender.
- That if you call `cut_short`, the only other zeros to go missing are in the rest of that frame.
- That the check is the CRC described above, and that it misses the errors shown there, in the
  payloads that are named.
- That forbidding the marked call stops a build that uses it.
- That a payload of n bytes is encoded in at most `10 * n + 36` bits.
- That an undamaged frame that fits never overflows, and that asking stays cheap for a long frame.
- That the three programs on this page print what it shows.
- Reading and printing bits and reports as text, and saving frames as bytes.
- Speed. On 16 MB captures, test/large.stet measured 1 to 2 Gbit/s on one core for random data, and
  0.7 Gbit/s for 61-bit chunks or payloads that are all ones. With a limit, long frames were about a
  quarter slower, and those of ones nearly half. Frames that were too long went at about 1 Gbit/s,
  or 0.3 in 61-bit chunks. Allocated memory was only measured by hand.

## What the compiler checks
The marked call is the only way to damaged bytes. Whatever an importer can call, a frame's bytes are
recovered in one of two places: frame.stet, or digest.stet if it's too long. Each withholds damaged
ones unless it has a `Policy` that only the marked call makes. A change that exposes a Policy, or
that calls the package's own code to make that one, start a deframer or read a frame or its first
byte from anywhere else, doesn't compile, as test/other_routes.sh shows.

The compiler alone wouldn't notice an accepting Policy in a constant, whether that holds a whole
deframer or a function uses it to set a deframer's private fields. test/marked_policy.sh fails on
any such change, whatever its names. Neither would notice new code that unstuffs bits by itself, or
a new call in digest.stet that gives out what a digest holds.

## Working on the package
Run `stet prove --thorough` to check the proofs, and `stet test --thorough --scripts` to run the
tests. NOTES.md has the rules that a change has to keep.

Start reading at deframer.stet, which has the public calls. It keeps the end of the capture in
window.stet, finds the flags with scanner.stet, and follows the frame that's arriving in
open_frame.stet and the lull in lull.stet. The tests share the helpers in helpers.tests.
