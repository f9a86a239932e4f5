# Reviews

## 2027-01-07, at 7084b9c: no bug found

### What was tried
All of it was from another project that added the package.
- 8 million calls of `push`, `cut_short`, `finish`, `deframe` and `encode`, against a receiver
  written in Python from README.md and NOTES.md. They had noise, shared flags, payloads that hold
  their own check, chunks from 0 bits up, and limits from 0 to 2^63 - 1, with and without the marked
  call. Every report's text and payload, all four counts and `is_overflowing()` agreed.
- Each single flipped, lost or doubled bit in 1,500 pairs of short random frames, a million captures
  in all. None gave a wrong payload.
- About twenty ways round the ban, such as an alias, a passed or stored function, a constant, a
  default, the private modules and fields, JSON, and a second package that makes the call, even with
  a grant. None built.
- A frame of 5 GB with a limit of 256 (13 MB of memory, and the next frame's offset was right), 100
  million pushes of one bit (3 s), test/large.stet, the demo, README.md's two examples, and odd text
  for `Bits.parse`.

### Gaps for the owner to decide
These were all seen. None is counted as a bug, since each is documented or could fairly be wanted.
1. **`deframe` can lose a frame with no sign.** Send "Hi", "Hey" and "Hi" with 16 ones between them,
   and flip bit 3 of the opening flag of "Hey". `deframe` gives two good reports, just as if "Hey"
   had never been sent. Only `skipped_count` shows such a loss, and `deframe` gives no counts.
   Should it? NOTES.md's rule 5 says that nothing goes missing silently.
2. **A too-long frame often names no sender,** though the ticket asks for one "however it ended".
   This is NOTES.md's open question. A gateway with a limit of 256 that follows README.md's advice
   on `is_overflowing()` logs a clean 400-byte payload, in 64-bit chunks, as `cut short, too long
   (263 bytes)`. An abort *after* the whole check also hides the sender if the check's last bit is
   a one: with a limit of 2, "Hellp" with eight ones for its closing flag is `aborted, too long
   (6 bytes)`.
3. **A wrong payload or sender can pass as good.** Both of README.md's examples do as it says: one
   flip delivers `48 69`, and two flips 32,767 bits apart name sender 01 for 00. So does a line that
   sticks at zero for exactly 7,322 bytes between two flags, which with no limit gives a payload of
   7,320 zeros.
4. **Some losses leave every count at 0.** A capture that begins with "Hey" and "Hi", with bit 3
   flipped, gives only "Hi". Frames with spoiled flags that follow a `cut_short` add to no count
   either.
5. **A limit doesn't bound the reports.** With a limit of 256, one 16 MB chunk of `011111100` over
   and over gave 15 million reports and took 951 MB. Smaller chunks avoid it.
6. **A short idle gap counts as a lost frame.** Two good frames with `111` between them also give
   `3 stray bits, dropped`, and add one to `dropped_count` and `spoiled_count`.
