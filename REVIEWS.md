# Reviews

## 2027-01-07, at 7084b9c: no bug found

### What was tried
All of it was from another project that added the package.
- 8 million calls of `push`, `cut_short`, `finish`, `deframe` and `encode`, against a receiver
  written in Python from README.md and NOTES.md. They had noise, shared flags, payloads that hold
  their own check, chunks from 0 bits up, and limits from 0 to 2^63 - 1, with and without the marked
  call. Every report's text and payload, all four counts and `is_overflowing()` agreed.
- Each single flipped, lost or doubled bit in 1,500 pairs of short random frames, a million captures
  in all. None gave a wrong payload.
- About twenty ways round the ban, such as an alias, a passed or stored function, a constant, a
  default, the private modules and fields, JSON, and a second package that makes the call, even with
  a grant. None built.
- A frame of 5 GB with a limit of 256 (13 MB of memory, and the next frame's offset was right), 100
  million pushes of one bit (3 s), test/large.stet, the demo, README.md's two examples, and odd text
  for `Bits.parse`.

### Gaps for the owner to decide
These were all seen. None is counted as a bug, since each is documented or could fairly be wanted.
1. **`deframe` can lose a frame with no sign.** Send "Hi", "Hey" and "Hi" with 16 ones between them,
   and flip bit 3 of the opening flag of "Hey". `deframe` gives two good reports, just as if "Hey"
   had never been sent. Only `skipped_count` shows such a loss, and `deframe` gives no counts.
   Should it? NOTES.md's rule 5 says that nothing goes missing silently.
2. **A too-long frame often names no sender,** though the ticket asks for one "however it ended".
   This is NOTES.md's open question. A gateway with a limit of 256 that follows README.md's advice
   on `is_overflowing()` logs a clean 400-byte payload, in 64-bit chunks, as `cut short, too long
   (263 bytes)`. An abort *after* the whole check also hides the sender if the check's last bit is
   a one: with a limit of 2, "Hellp" with eight ones for its closing flag is `aborted, too long
   (6 bytes)`.
3. **A wrong payload or sender can pass as good.** Both of README.md's examples do as it says: one
   flip delivers `48 69`, and two flips 32,767 bits apart name sender 01 for 00. So does a line that
   sticks at zero for exactly 7,322 bytes between two flags, which with no limit gives a payload of
   7,320 zeros.
4. **Some losses leave every count at 0.** A capture that begins with "Hey" and "Hi", with bit 3
   flipped, gives only "Hi". Frames with spoiled flags that follow a `cut_short` add to no count
   either.
5. **A limit doesn't bound the reports.** With a limit of 256, one 16 MB chunk of `011111100` over
   and over gave 15 million reports and took 951 MB. Smaller chunks avoid it.
6. **A short idle gap counts as a lost frame.** Two good frames with `111` between them also give
   `3 stray bits, dropped`, and add one to `dropped_count` and `spoiled_count`.

## 2027-01-07, at 59a5959: no bug found
This one looked where the review above didn't. Its six gaps are still open.

### What was tried
- **Shipping.** `stet release` and `stet publish` of a copy of the package, and the tests, proofs
  and release of a gateway that imports it with the ban. All passed, with no grant.
- **JavaScript and Wasm builds** of an importer, against a new bit-by-bit receiver. There were 8
  million calls on 2,000 captures, with frames up to 128 KB, frames inside frames, sizes and chunks
  at the edge of the limit, and deframers copied in mid-frame. Every report and count agreed.
  Offsets past 2^32 were right in both. The ban also stopped js, wasm, c and python library builds.
- **A frame sent as another's payload,** one and two deep, with each bit flipped, lost or doubled.
  None of 2 million captures gave a wrong payload.
- **Cost.** Time grew in step with the capture, for six kinds of line, four chunk sizes and five
  settings of the limit, in development builds too. With chunks of up to 127 MB, `push` stayed
  within its three copies. Frames that fit take at most 2% more instructions than before the ticket.
- **Misuse.** An importer couldn't forge a `Bits`, edit its bytes, read one from JSON, or see a
  deframer's buffer by `trace`. Extending a `Bits` with itself works. Six new ways to leak damaged
  bytes from inside the package, such as a second `pub module`, didn't compile.

### More gaps for the owner to decide
These were all seen. None is counted as a bug, since README.md's guarantees leave each one out.

7. **After `ff ff` at the start of a payload, the check can't count zero bytes.** Encode
   `ff ff 00 00 00 2a`, and take out bits 32..40, as a probe that loses a byte would. It delivers
   `ff ff 00 00 2a` as good, with every count at 0. With those bits doubled, it delivers
   `ff ff 00 00 00 00 2a`. The same loss after `ff fe` is caught. README.md promises nothing for
   lost bits, but its estimate of one in 65,536 doesn't hold here, and a broadcast address followed
   by zeros is an ordinary payload.
8. **`5a a5`, a common sync word, is the check of the empty payload.** Encode `5a a5 76 01 02`, and
   flip bit 27. An empty payload is delivered as good, and the rest is dropped. One flip does that
   to a payload that starts with `5a a5` and then any of `3e 5e 6e 76 7a 7c be fc`. It's README.md's
   example of a flip that makes a flag, but it needs no unlucky match with the check.
9. **Frames that are saved as bytes read back with false losses.** `encode([0xff, 0xff])` has 51
   bits, so its `bytes` end in five zeros. Write those bytes twice and read them with `Bits.of`.
   Both payloads come, but so do `5 stray bits, dropped` and `cut short, dropped`, and
   `spoiled_count` is 2. README.md doesn't say to keep `size` with the bytes, or to fill with flags.
10. **The marked call makes gap 5 worse.** An 8 MB chunk of `011111100` over and over took 589 MB,
    against 474 MB without it. That's over 70 times the chunk, where README.md says some 60.
