# Notes

## Open questions
- Should a contact be met by any means that stay within the size limit? Here the search doesn't go
  looking along the limit, so it can list a contact that could just be met there. One that did look
  met 7 of the doily's 12 drastic contacts, each with a circle resized about tenfold and nothing
  listed.

## Rules that must always hold
1. A circle that I pinned keeps exactly its center and its size.
2. Every pair that I asked to touch either touches or is listed, and no pair that touches is listed.
3. No print is made while two circles overlap by more than the tolerance. Every such pair is listed,
   and a print that's refused for an overlap always comes with one.
4. No pixel is reflected through the same circle twice in a row.
5. A pixel is only reflected through a circle that contains it, and goes on until it escapes or
   reaches the limit on reflections. Its color comes from its own reflections.
6. My layout file is never overwritten, even through a link.
7. No circle comes out more than ten times larger or smaller than I sketched it.

## Other rules
- Free circles that overlap are pushed apart, even if they weren't asked to touch. A circle inside
  another overlaps it.
- A circle that can't get clear within the size limit is wedged, and starts again to the right of all
  the others, so the limit never costs a print.
- A circle that would resize too much to meet a contact or get clear moves instead, if it can.
- When contacts conflict, those sketched closest to touching win. One that's given up has no effect
  on the circles: they come out as if only the others that were kept had been asked for. It isn't
  listed if its circles come to touch anyway. Deleting it from the layout may now and then change
  which others are kept.
- Two circles that are within the tolerance don't close off a gap if another lies in the slit between
  them.
- The report gives a pinned circle exactly, and a free one to at least seven digits, with as many more
  as the tolerance needs, so that its line can be pasted back and pinned. A radius is given exactly
  if rounding would take it past the size limit.
- A run that's interrupted leaves any earlier print as it was, and may leave a hidden partial file
  beside it until that print is next saved.
- An overlap still saves the diagram, and leaves any earlier print as it was.
- The print and the diagram can't be the same file.
- A pair that was asked to touch and overlaps instead is listed both as unmet and as an overlap.
- Inks go to the circles in the layout's order, and repeat after seven.
- The same layout and options always give the same pictures.
- Coordinates are within ±1e12, radii are from 1e-12 to 1e12, and a coordinate is at most 1e9 times
  its circle's radius, so that floating point can cope. `--zoom` is from 1e-9 to 1e9, and `--size`
  and `--max-reflections` are from 1 to a million.
