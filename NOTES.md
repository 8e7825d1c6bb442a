# Notes

## Open questions
- Does pinning fix a circle's size as well as its center? Here it fixes both.
- What is the tolerance measured in? Here it's a fraction of the smaller circle's radius, so that it
  means the same in any units, and shrinking a circle to a speck can't pass for a contact.
- Should a contact that couldn't be achieved stop the print? Here only an overlap does.
- May one circle enclose the others, as a frame? Here a circle inside another overlaps it.

## Rules that must always hold
1. A circle that I pinned keeps exactly its center and its size.
2. Every pair that I asked to touch either touches or is listed, and no pair that touches is listed.
3. No print is made while two circles overlap by more than the tolerance.
4. No pixel is reflected through the same circle twice in a row.
5. A pixel is only reflected through a circle that contains it, and goes on until it escapes or
   reaches the limit on reflections.
6. My layout file is never overwritten.

## Other rules
- Free circles that overlap are pushed apart, even if they weren't asked to touch. One that's wedged
  with no way out starts again to the right of all the others.
- When contacts conflict, those sketched closest to touching win. One that's given up has no effect
  on the circles.
- A free circle grows or shrinks as much as its contacts need, with no limit.
- An overlap still saves the diagram, and leaves any earlier print as it was.
- A pair that was asked to touch and overlaps instead is listed both as unmet and as an overlap.
- Inks go to the circles in the layout's order, and repeat after seven.
- The same layout and options always give the same pictures.
- Coordinates are within ±1e12, radii are from 1e-12 to 1e12, and a coordinate is at most 1e9 times
  its circle's radius, so that floating point can cope. `--zoom` is from 1e-9 to 1e9, and `--size`
  and `--max-reflections` are from 1 to a million.
