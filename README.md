# deframer
A Stet package that recovers frames from a bit-stuffed serial link. Give it the bits from a logic
probe, starting anywhere and in chunks of any size, and it reports each frame between the flags.

Add it to your project with `stet add PATH_TO_THIS_FOLDER lab/deframer`. It needs no grants.

```stet
import lab/deframer { Bits, Deframer }

fn main() {
  var capture = Bits.parse("101")  // The probe started in the middle of something.
  capture.extend(deframer.encode("hello"))

  var link = Deframer.new(largest_payload: 256)
  for chunk in [capture.slice(0, 20), capture.slice(20, capture.size)] {
    for report in link.push(chunk) {
      if report.payload() is some(bytes) {
        Console.print("{bytes.utf8_lossy()} at bit {report.offset}")  // hello at bit 11
      }
    }
  }

  for report in link.finish() { Console.print("{report}") }
  Console.print("{link.spoiled_count} spoiled, {link.skipped_count} skipped")  // 0 and 0
}
```

demo/main.stet reads a noisy capture as a gateway and as a bench tool. Build it with
`stet build demo/main.stet -o tmp/demo`, and run `tmp/demo`.

| Call | What it does |
|-|-|
| `Bits.of(bytes)`, `Bits.parse("0111 1110")` | Makes a run of bits, which has `size`, `bytes`, `at`, `slice`, `push` and `extend`. |
| `deframe(bits)` | Reads a whole capture. It returns a `Deframed`, which has the `reports` and the four counts below, as a new deframer would give them once it had finished. |
| `Deframer.new()` | Starts a capture that comes in chunks. |
| `Deframer.new(largest_payload: n)`, `deframe(bits, largest_payload: n)` | The same, with a limit of `n` bytes. See "A largest payload". |
| `link.push(bits)` | Reports the frames that end in this chunk. |
| `link.finish()` | Reports the frame that the end of the capture cuts short, if any. The next `push` starts a new capture. |
| `link.dropped_count` | Counts the frames that were dropped for failing their check. |
| `link.spoiled_count` | Counts the reports that had no `payload()`, for any reason. |
| `link.skipped_count` | Counts the lulls in which something was skipped. |
| `link.too_long_count` | Counts the frames that were over the limit. |
| `link.is_overflowing()` | Says whether the frame that's arriving is over the limit so far. |
| `link.held_bits()` | Says how much is buffered. |
| `link.cut_short()` | Gives up on the frame that's arriving, if any, and reports it. The capture goes on. |
| `encode(payload)` | Returns a frame as it goes on the wire, with both flags. |

## Reports
A frame's bits are those from `report.offset` up to `report.end`, without the flags, counting from
the start of the capture. `report.payload()` gives its bytes only if nothing at all was wrong. To
learn what was, match on these fields:

| `ending` | The frame was followed by |
|-|-|
| `:flag` | a flag, after a whole number of bytes |
| `:stray_bits(n)` | a flag, `n` bits after its last whole byte |
| `:aborted` | seven ones |
| `:cut_short` | the end of the capture, or your call of `cut_short` |

| `contents` | Its whole bytes |
|-|-|
| `:checked(payload)` | passed the check, which has been taken off |
| `:dropped` | failed the check, and are withheld |
| `:damaged(bytes)` | failed the check, and are all here, with whatever stood in the check's place |
| `:too_long(long)` | were over the limit, and aren't kept. There were `long.size` of them, check included. For `long.first_byte`, see "Who sent it" |

Ones between two flags, with no zero among them, are an idle line. However many there are, they get
no report and no count, even after the marked call. Nor is a frame cut short if the capture stops,
or you call `cut_short`, after a flag, up to five ones and what could be the start of the next flag.

## Watching for losses
**Watch `spoiled_count` and `skipped_count`.** They're the same with or without the marked call.
`dropped_count` and `too_long_count` are separate parts of `spoiled_count`, so don't add them to it.
All four start at 0, and `finish` keeps them. For a whole capture, they come with the reports:

    whole = deframer.deframe(capture)
    for report in whole.reports { Console.print("{report}") }
    Console.print("{whole.spoiled_count} spoiled, {whole.skipped_count} skipped")

`spoiled_count` goes up for each report that has no `payload()`, even one that passed its check and
only ended badly.

`skipped_count` shows the frames that got no report. One flip can spoil a frame's opening flag, or
turn its first seven bits into ones, and then the frame is skipped as part of a *lull*.
- A lull begins at seven ones in a row, whether they're an abort, an idle line or the capture's
  first bits. It lasts up to the next flag, or to the end of the capture. `cut_short` neither begins
  nor ends one.
- It counts once if it has any zero in it, when the last bit of that flag arrives or at `finish`.
  There, a last zero with six ones or fewer after it is left out, since it could start a flag.
- It may be any length, and no more than 14 bits of it are held.

The counts still can't show:
- **How many frames were lost.** One lull or one spoiled report can hide several. One frame can also
  count more than once, as when it's aborted and what's left of it is skipped. Noise on an idle line
  counts too, though no frame was lost.
- **A loss that's still going on.** A line that sticks at zero in a lull isn't counted until a flag
  comes or you call `finish`. Nor is one that sticks in a frame, but with a limit,
  `is_overflowing()` shows that.
- **A frame that leaves no zero outside a flag,** as on a line that sticks at one, or one that the
  probe never captured.
- **Anything before the capture's first flag or seven ones,** since it may start in the middle of a
  frame.
- **What follows a call of `cut_short`,** up to the next flag or seven ones. The frame that was cut
  short counts once, as spoiled.
- **A wrong payload that passes its check.** See "What the check catches". Some payloads are far
  likelier to than others.

## Damaged frames
Only a deframer from `deframer.accepting_damaged()` reports `:damaged`, which it does in place of
`:dropped`, and of a first byte that's `:withheld`. It takes a `largest_payload` too. A gateway can
forbid that call in its package.stet, and a use then stops the build, with a limit or without:

    limits
      nobody may use lab/deframer.accepting_damaged

## A largest payload
**To bound memory, give the deframer a limit.** Without one a frame can be any size, so a line that
sticks at zero after a flag is buffered without end.

    var link = Deframer.new(largest_payload: 256)

With a limit of n bytes, it holds at most `10 * n + 64` bits after any call, whatever arrives and
however big the chunks are. Any n from 0 up works, nothing is reserved ahead, and `finish` keeps the
limit. `push` makes up to three copies of its chunk while it runs. `held_bits()` doesn't count the
few bytes that sum up a frame that's too long, or the buffer's spare room, which stays within a few
times the bound. With no limit, that room stays allocated until a frame is cut short or you call
`finish`.

A frame is too long if it has more than n + 2 whole bytes once its padding is out, however it ends
and whether or not its check would pass. It's reported when and where it would be with no limit, but
with no payload, and no byte but the first, even after the marked call:

    bits 56..96: closed by a flag, too long (5 bytes, first byte 48)

It counts as spoiled and as too long, and never as dropped. Every other report is the same as with
no limit, and so is `skipped_count`.

A line that's stuck gives no report until it recovers. To hear of it sooner, do this after each
`push`:

    if link.is_overflowing() { reports.append(link.cut_short()) }

`is_overflowing()` is true just when `cut_short` would report a frame as too long. That counts any
part of the closing flag that has come, so a frame that ends badly can overflow and then turn out to
fit. An undamaged frame that fits never overflows. If you give up on frames like this, your chunks
decide where each one is cut.

### Who sent it
If each payload begins with its sender's address, this logs who sent a frame that's too long:

```stet
for report in link.push(chunk) {
  if report.contents is :too_long(long) {
    if long.first_byte is :checked(sender) {
      Log.line("device {sender} sent a payload of {long.size - 2} bytes")
    } else {
      Log.line("{long.size} bytes came that failed their check, so the sender isn't known")
    }
  }
}
```

The first byte is the first eight bits after the opening flag, with the padding out. It could be
the one that was damaged, so the whole frame is checked as it goes by, however long it is and
however it ends:

| `long.first_byte` | The check | As text |
|-|-|-|
| `:checked(byte)` | passed | `too long (5 bytes, first byte 48)` |
| `:withheld` | failed | `too long (5 bytes)` |
| `:damaged(byte)` | failed, and you made the marked call | `too long (5 bytes, first byte 48, DAMAGED)` |

**A frame that ends before its check has come nearly always fails it,** as when it's aborted part
of the way, or you give up on it because it's overflowing. So to learn the sender, let the frame
end. The limit bounds memory all the same.

## The link
- A frame is the flag `01111110`, the payload, the check and another flag. Between the flags, a zero
  is put after every five ones.
- Each byte goes lowest bit first, and `Bits.of` reads bytes that way. If your probe packs them the
  other way, call `reverse_bits()` on each.
- The check is a 16-bit CRC of the payload, sent low byte first. Its polynomial is 0x6d7b,
  reflected, its initial value is 0xffff, and its final XOR is 0x5aa5. For "123456789" it's 0x8e4c.

## Saving frames as bytes
**Don't save a frame's `bytes` as they are.** A frame needn't be a whole number of bytes, and
`bytes` fills the last one with zeros. When they're read back, those can't be told from noise, so
they can be reported and counted as frames that were lost. Fill it with ones, which are an idle
line:

```stet
var wire = deframer.encode([0xff, 0xff])
while wire.size % 8 != 0 { wire.push(true) }
saved.extend(wire.bytes)  // 7e df f7 2d d5 f2 fb
```

Any number of frames that are saved like this read back from `Bits.of(saved)` with every count at 0.

## What the check catches
The check is about a frame's bytes, after the padding is taken out. If the right number of bytes
arrive, it always catches these errors in the payload and the check together:
- any odd number of flipped bits
- any flipped bits that lie within 16 in a row
- two flipped bits that are less than 32,767 apart, as any two are if the payload has at most
  4,093 bytes

On the cable, that covers flips between the flags **only if they don't make, break or lengthen a run
of five ones.** Any other flip changes the padding or where the frame ends, and so does a lost or
extra bit. Then nothing is guaranteed, even for one bit.

Each of these errors is outside the guarantee, and delivers a wrong payload as good:
- Flip bit 43 of the encoded payload `48 69 f2 08 76 21`. That makes a flag, and `48 69` comes out,
  since `f2 08` is its check.
- Flip bits 8 and 32,775 of an encoded payload of 4,200 zero bytes. They're 32,767 apart. **A limit
  of 4,093 or less keeps this error out of any payload,** since a frame with room for it is too
  long. That frame still passes its check, so its first byte is given, and here it's wrong.

As an estimate, one randomly garbled frame in 65,536 passes by chance. The check doesn't stop
forgery.

### Payloads that the estimate doesn't cover
For some ordinary payloads, one fault **always** makes exactly another good frame, which no receiver
could tell from one that was sent.

**The check misses a zero byte after a leading `ff ff`.** If `ff ff 00 00 00 2a` loses bits 32..40,
it's delivered as `ff ff 00 00 2a`, with every count at 0. Any number of zero bytes can be lost or
added there, since each leaves the CRC as it was. After `ff fe`, the same loss is caught.
- That's so wherever the payload up to the zeros has the check 0x5aa5 or 0xce7e. Of two-byte starts,
  those are `ff ff` and `24 6b`.
- Each other byte that has an even number of ones is missed after two starts of its own. For a
  run of `ff`, they're `b6 73` and `6d e7`.

To guard against this, a sender can begin each payload with its size, or give its payloads a fixed
size. The receiving program then has to refuse a payload of any other size. Starting with something
other than `ff ff` or `24 6b` only protects the zeros that come next.

**A payload that starts with `5a a5` can deliver an empty one.** That common sync word is also the
empty payload's check. If the next byte is `3e`, `5e`, `6e`, `76`, `7a`, `7c`, `be` or `fc`, one
flip turns it into a flag. So with bit 27 flipped, `5a a5 76 01 02` gives an empty payload as good,
and the rest is dropped, which counts as spoiled. It can happen at a frame's end too, if its own
check is `5a a5` and the eight bits before that are one flip from a flag, as in `f3 6e 76`.

To guard against this, a sender can use another sync word, or follow it with another byte. If it
never sends an empty payload, the receiving program can refuse those, which covers both ends.

## What's proved
**Frames**
- An encoded payload comes back exactly, at the right offset, whatever bits come before and after
  it. If it's over the limit, its size and its first byte come back instead.
- Each frame is reported once, in order, with the right offset and ending.
- Any bits between two flags are reported, however garbled, if they have a zero and don't have six
  ones in a row.
- However a capture is split into chunks, it gives the same reports and the same four counts, with
  or without a limit. Without the marked call, those are the ones that `deframe` gives.
- The word-at-a-time scanner finds the same flags and aborts as a bit-by-bit scan.

**Damage**
- Without the marked call, nothing is reported as `:damaged`. Any payload or first byte comes from a
  frame that was on the wire at that place, and that passed its check.
- A frame that fits is `:checked` if it passes its check. Otherwise it's `:dropped`, or `:damaged`
  after the marked call.
- The errors that "What the check catches" guarantees always fail the check, for every payload. That
  includes its flips on the cable, which must be between the flags and leave the runs of five ones
  as they were.
- With a limit of 4,093 or less, two such flips never give a payload, however far apart they are.

Other errors can pass the check, so `:checked` doesn't prove that a payload or a first byte is what
was sent.

**A limit of n bytes**
- A frame is `:too_long` just when it has more than n + 2 whole bytes, so no payload is ever over
  the limit.
- Only the contents of those frames differ from what the same calls would report with no limit.
- A first byte is always the reported frame's own, and never left from an earlier frame or capture.
  It's `:checked` if that frame passes its check. Otherwise it's `:withheld`, or `:damaged` after
  the marked call.
- `is_overflowing()` is true just when `cut_short` would report a frame as too long.

**Counts**
- `dropped_count` counts the reports that are `:dropped`, `too_long_count` those that are
  `:too_long`, and `spoiled_count` those that have no `payload()`.
- `skipped_count` counts the lulls in which something was skipped, as each ends. Chunks, calls of
  `cut_short`, a limit and the marked call make no difference to it.
- Undamaged frames that fit, with any number of ones before, between and after them, give their
  payloads and no other report. They add to no count, if you don't call `cut_short`.
- If you finish a capture without calling `cut_short`, each zero after its first flag or seven ones
  was in a flag, a reported frame or a counted lull. The one exception is a last zero that could
  start a flag.
- So if `spoiled_count` and `skipped_count` are then both 0, each of those zeros was in a flag or in
  a frame that gave its payload.

Good reports alone don't prove that nothing was lost. That takes `skipped_count` too.

**Memory**
- With a limit of n bytes, at most `10 * n + 64` bits are held after any call.
- `held_bits()` is the size of the buffer. That's at most seven more than the bits since the last
  flag, or 14 if that's more or no frame is open. It's smaller than the frame that's arriving only
  if that frame is too long.
- With no limit and no marked call, you can call `cut_short` whenever more than b bits are held, for
  any b from 19 up. You then never hold more than b bits and one chunk. Each frame is still reported
  once, at its offset, and as usual if it takes at most b bits with its flags.

These count only the bits in the buffer. They leave out its spare room, the few bytes that sum up a
frame that's too long, the copies that `push` makes, and the reports. A big chunk of tiny frames can
give reports that take some 60 times its size, or over 70 after the marked call.

**Crashes**
- Deframing always ends, and no bits can crash it, unless memory runs out or a count reaches 2^63.
  It's up to the caller to stay in range: a negative limit panics, and so does `Bits.at` or
  `Bits.slice` outside the bits.

In these rules, a frame is what model.stet defines and a lull is what lull_model.stet defines. The
laws about several calls are in proved.stet. The proofs assume the claims of Stet's own libraries,
such as its CRC.

## What the compiler checks
The marked call is the only way to damaged bytes. Whatever an importer can call, a frame's bytes are
recovered in one of two places: frame.stet, or digest.stet if it's too long. Each withholds damaged
ones unless it has a `Policy` that only the marked call makes. A change that exposes a Policy, or
that calls the package's own code to make that one, start a deframer or read a frame or its first
byte from anywhere else, doesn't compile, as test/other_routes.sh shows.

The compiler alone wouldn't notice an accepting Policy in a constant, whether that holds a whole
deframer or a function uses it to set a deframer's private fields. test/marked_policy.sh fails on
any such change, whatever its names. Neither would notice new code that unstuffs bits by itself, or
a new call in digest.stet that gives out what a digest holds.

## What's only tested
- That model.stet and lull_model.stet are a fair reading of the link. Noisy captures are compared
  with a slow receiver that shares no code with them, and `encode` with a slow sender.
- That if you call `cut_short`, the only other zeros to go missing are in the rest of that frame.
- That the check is the CRC described above, and that it misses the errors shown there, in the
  payloads that are named.
- That the ban stops a build.
- That a payload of n bytes is encoded in at most `10 * n + 36` bits.
- That an undamaged frame that fits never overflows, and that asking stays cheap for a long frame.
- Reading and printing bits and reports as text, and saving frames as bytes.
- Speed. On 16 MB captures, test/large.stet measured 1 to 2 Gbit/s on one core for random data, and
  0.7 Gbit/s for 61-bit chunks or payloads that are all ones. With a limit, long frames were about a
  quarter slower, and those of ones nearly half. Frames that were too long went at about 1 Gbit/s,
  or 0.3 in 61-bit chunks. Allocated memory was only measured by hand.
