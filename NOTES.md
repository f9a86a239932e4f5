# Notes

## Open questions
- **Do broken frames come with their bytes?** SPEC.md says that every frame is reported with its
  bytes, even one that's cut short, aborted or has stray bits. It also says that no returned frame
  fails its check, which such a frame nearly always does. The second rule wins here. Every frame's
  place and ending are reported, but its bytes are dropped unless they pass the check or the caller
  made the marked call.
- **What is the link's check?** SPEC.md leaves it to be invented, along with the order of the bits.
  README.md gives the choices made here. A real sender has to match them.

## Rules that must always hold
1. The bytes that were sent are the bytes that come out, whatever bit the capture starts at.
2. How the capture is cut into chunks makes no difference to what's reported.
3. Nobody gets bytes that fail their check without making the marked call, and a program can forbid
   that call.
4. Damaged bytes are always tagged as damaged, and a frame that didn't end properly says so.
5. No frame goes missing silently: each is reported, and each that's dropped is counted.
6. The fast scanner finds just the flags that a bit-by-bit scan finds.
