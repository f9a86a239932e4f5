# Notes

## Open questions
- **Do broken frames come with their bytes?** SPEC.md says that every frame is reported with its
  bytes, even one that's cut short, aborted or has stray bits. It also says that no returned frame
  fails its check, which such a frame nearly always does. The second rule wins here. Every frame's
  place and ending are reported, but its bytes are dropped unless they pass the check or the caller
  made the marked call.
- **What is the link's check?** SPEC.md leaves it to be invented, along with the order of the bits.
  README.md gives the choices made here. A real sender has to match them.
- **Should bits that belong to no frame be reported?** Between an abort or an idle line and the next
  flag, they're skipped without a word, even with the marked call. So one flip can hide a frame, as
  flipping bit 10 of the encoded payload `{}` does. The alternative is to count or report each such
  stretch that isn't all ones, which would also count what's left of each aborted frame.
- **Should a frame that passes its check but ends badly be counted?** SPEC.md only counts those that
  fail it. So one flip in a closing flag can cost a gateway the payload while `dropped_count` stays
  at 0, though the report shows it. The alternative is to count every report with no `payload()`.
- **Is a 16-bit check under the padding enough for the gateway?** A wrong payload can pass as
  good after one flip that makes a flag, or two flips in a payload of over 4,093 bytes. README.md
  has an example of each. A length in each frame and a cap on its size would stop those two, but the
  sender would have to change.

## Rules that must always hold
1. The bytes that were sent are the bytes that come out, whatever bit the capture starts at.
2. How the capture is cut into chunks makes no difference to what's reported or counted, except
   whether and where a frame that's over the caller's limit on memory is cut short.
3. Nobody gets bytes that fail their check without making the marked call, and a program can forbid
   that call. The package offers no other way to them.
4. Damaged bytes are always tagged as damaged, and a frame that didn't end properly says so.
5. No frame whose start can be seen goes missing silently: each is reported, and each that's dropped
   is counted.
6. The fast scanner finds just the flags that a bit-by-bit scan finds.
7. The errors that README.md lists under "What the check catches" always fail the check.
8. `held_bits()` counts all that's buffered, so a caller that tests it can limit memory. That costs
   no frame that fits the limit, and moves no offset.

## Other rules
- Bits before the first flag, or between an abort and the next flag, aren't a frame, and aren't
  reported or counted. With no start, their bytes can't be lined up.
- Frames may share a flag, and flags may share a zero. Nothing is reported between two flags that
  touch, or for a flag that's followed at once by seven ones, which is an idle line.
- Any other bits between flags are a frame. One with fewer than two bytes fails its check. A payload
  may be empty.
- A capture that stops in what could be the start of a flag or of an idle line, just after a flag,
  has no frame that's cut short.
- A frame that's cut short keeps any part of its closing flag that arrived. An aborted frame stops
  before the whole run of ones, so it loses any ones that its data ended in.
- The check of a frame that ended badly is taken to be its last two whole bytes. If that passes, the
  frame is `:checked` and isn't counted as dropped, but `payload()` still gives none.
- `finish` starts the offsets again at 0, and keeps `dropped_count`. It forgets a flag that has
  partly come.
- `cut_short` does nothing if the bits since the last flag could be the start of a flag or of an
  idle line.
