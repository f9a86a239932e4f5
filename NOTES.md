# Notes

## Open questions
- **Do broken frames come with their bytes?** SPEC.md says that every frame is reported with its
  bytes, even one that's cut short, aborted or has stray bits. It also says that no returned frame
  fails its check, which such a frame nearly always does. The second rule wins here. Every frame's
  place and ending are reported, but its bytes are dropped unless they pass the check or the caller
  made the marked call.
- **What is the link's check?** SPEC.md leaves it to be invented, along with the order of the bits.
  README.md gives the choices made here. A real sender has to match them.

## Rules that must always hold
1. The bytes that were sent are the bytes that come out, whatever bit the capture starts at.
2. How the capture is cut into chunks makes no difference to what's reported or counted, except
   whether and where a frame that's over the caller's limit on memory is cut short.
3. Nobody gets bytes that fail their check without making the marked call, and a program can forbid
   that call. The package offers no other way to them.
4. Damaged bytes are always tagged as damaged, and a frame that didn't end properly says so.
5. No frame goes missing silently: each is reported, and each that's dropped is counted.
6. The fast scanner finds just the flags that a bit-by-bit scan finds.
7. The errors that README.md lists under "What the check catches" always fail the check.
8. `held_bits()` counts all that's buffered, so a caller that tests it can limit memory. That costs
   no frame that fits the limit, and moves no offset.

## Other rules
- Bits before the first flag, or between an abort and the next flag, aren't a frame, and aren't
  reported or counted. With no start, their bytes can't be lined up.
- Frames may share a flag, and flags may share a zero. Nothing is reported between two flags that
  touch, or for a flag that's followed at once by seven ones, which is an idle line.
- Any other bits between flags are a frame. One with fewer than two bytes fails its check. A payload
  may be empty.
- A capture that stops in what could be the start of a flag or of an idle line, just after a flag,
  has no frame that's cut short.
- A frame that's cut short keeps any part of its closing flag that arrived. An aborted frame stops
  before the whole run of ones, so it loses any ones that its data ended in.
- The check of a frame that ended badly is taken to be its last two whole bytes. If that passes, the
  frame is `:checked` and isn't counted as dropped, but `payload()` still gives none.
- `finish` starts the offsets again at 0, and keeps `dropped_count`. It forgets a flag that has
  partly come.
- `cut_short` does nothing if the bits since the last flag could be the start of a flag or of an
  idle line.
