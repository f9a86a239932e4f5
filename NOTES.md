# Notes

## Rules that must always hold
1. The bytes that were sent are the bytes that come out, whatever bit the capture starts at, unless
   they're over the deframer's limit, which is the largest payload that it was given.
2. How the capture is cut into chunks makes no difference to what's reported or counted, with or
   without a limit, so long as any calls of `cut_short` come at the same bits. `skipped_count`
   depends only on the capture's bits. `deframe` gives the reports and all four counts that a new
   deframer would, once it was pushed the capture and finished.
3. Nobody gets bytes that fail their check without making the marked call, `accepting_damaged`. A
   program can forbid that call, with a limit or without, and then it never gets any.
4. Damaged bytes are always tagged as damaged, and a frame that didn't end properly says so.
5. The counts show every loss, and none on a clean line.
   - Each report with no payload is counted as spoiled, each that's dropped as dropped, and each
     that's too long as too long.
   - Once a capture has shown a flag or seven ones, nothing goes missing silently. By the time it's
     finished, every later zero was in a flag, a reported frame or a counted lull. The only
     exceptions are the rest of a frame that the caller cut short, and what could be the start of a
     flag at the very end.
   - Undamaged frames that fit, with any number of idle ones between them, add to no count, unless
     the caller gives up on one.
6. The fast scanner finds just the flags that a bit-by-bit scan finds.
7. The errors that README.md lists under "What the check catches" always fail the check.
8. A caller can always bound memory, and that costs no frame that fits and moves no offset.
   - With a limit of n bytes, a deframer holds at most 10 * n + 64 bits after any call, whatever
     arrives and however big the chunks are. Any n from 0 up works, and reserves no memory ahead.
   - `held_bits()` counts all that's buffered, so a caller can also give up on a frame whenever that
     passes a bound of its own.
   - A lull of any length holds at most 14 bits.
9. A limit of n bytes changes only the contents of frames that are too long, which are just those
   that have more than n + 2 whole bytes once their padding is out. So no payload is ever over the
   limit, and no frame is lost or moved.
   - Such a frame gives its size and no byte but the first, even with the marked call. That byte is
     always the frame's own first eight bits, with the padding out.
   - The byte is given if the frame passes its check, however it ended. If it fails, the byte is
     withheld, or with the marked call it's tagged as damaged.
   - A deframer is overflowing just when `cut_short` would report such a frame. Asking changes
     nothing, and takes the same time however long the frame is.

## Other rules
- Frames may share a flag, and flags may share a zero. Nothing is reported between two flags that
  touch.
- Seven ones just after a flag are an idle line, and not an aborted frame, whatever follows them.
- Any bits between two flags that aren't an idle line are a frame, even if their only zero is
  padding. A frame with fewer than two bytes fails its check. A payload may be empty.
- A frame that's cut short keeps any part of its closing flag that arrived. An aborted frame stops
  before the whole run of ones, so it loses any ones that its data ended in.
- The check of a frame that ended badly is taken to be its last two whole bytes. If that passes, the
  frame is `:checked` and isn't counted as dropped.
- When `cut_short` has no frame to give up on, it does nothing, so it can leave 19 bits held.
- `finish` starts the offsets again at 0, and forgets a flag that has partly come.
