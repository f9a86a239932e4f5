# Notes

## Rules that must always hold
1. The bytes that were sent are the bytes that come out, whatever bit the capture starts at, unless
   they're over the deframer's limit, which is the largest payload that it was given.
2. How the capture is cut into chunks makes no difference to what's reported or counted, with or
   without a limit, so long as any calls of `cut_short` come at the same bits. Chunks, a limit and
   calls of `cut_short` make no difference to `skipped_count`. `deframe` gives the reports and all
   four counts that a new deframer would, once it was pushed the capture and finished.
3. Nobody gets bytes that fail their check without making the marked call, and a program can forbid
   that call, with a limit or without. The package offers no other way to them, so a program that
   forbids it never gets any.
4. Damaged bytes are always tagged as damaged, and a frame that didn't end properly says so.
5. Once a capture has shown a flag or seven ones, nothing goes missing silently. By the time it's
   finished, every later zero was in a flag, a reported frame or a counted lull. The only exceptions
   are the rest of a frame that the caller cut short, and what could be the start of a flag at the
   very end. Each report with no payload is counted as spoiled, each that's dropped as dropped, and
   each that's too long as too long.
6. The fast scanner finds just the flags that a bit-by-bit scan finds.
7. The errors that README.md lists under "What the check catches" always fail the check.
8. `held_bits()` counts all that's buffered, so a caller that tests it can limit memory. That costs
   no frame that fits the limit, and moves no offset. A lull of any length holds at most 14 bits.
9. With a limit of n bytes, the same calls give the same reports as without one, except for the
   contents of just those frames that have more than n + 2 whole bytes once their padding is out.
   Those are too long, and give their size and no byte but the first, even with the marked call. So
   no payload is ever over the limit, and no frame that fits is lost or moved.
10. After any call, a deframer with a limit of n bytes holds at most 10 * n + 64 bits, whatever
    arrives and however big the chunks are. Any n from 0 up works, and reserves no memory ahead.
11. A deframer is overflowing just when `cut_short` would report a frame as too long. Asking changes
    nothing, and takes the same time however long the frame is.
12. A frame that's too long gives its first byte if it passes its check, however it ended. If it
    fails, the byte is withheld, or with the marked call it's tagged as damaged. The byte is always
    that frame's own first eight bits, with the padding out, whatever the chunks.
13. Undamaged frames that fit, with any number of idle ones between them, add to no count, unless
    the caller gives up on one.

## Other rules
- Bits before the first flag, or between an abort and the next flag, aren't a frame, and aren't
  reported. With no start, their bytes can't be lined up. `skipped_count` counts each lull that has
  a zero among them.
- Frames may share a flag, and flags may share a zero. Nothing is reported between two flags that
  touch. One to five ones between two flags are an idle line, and so are seven just after a flag.
  They get no report and no count, even with the marked call.
- Any other bits between flags are a frame. One with fewer than two bytes fails its check. A payload
  may be empty.
- No frame is cut short, by `finish` or `cut_short`, if the bits since the last flag are only ones,
  or up to five ones and what could be the start of a flag. `cut_short` then does nothing, so it can
  leave 19 bits held.
- A frame that's cut short keeps any part of its closing flag that arrived. An aborted frame stops
  before the whole run of ones, so it loses any ones that its data ended in.
- The check of a frame that ended badly is taken to be its last two whole bytes. If that passes, the
  frame is `:checked` and isn't counted as dropped, but `payload()` still gives none, so it counts
  as spoiled.
- `finish` starts the offsets again at 0, and keeps the limit and all four counts. It forgets a flag
  that has partly come.
