# Notes

## Open questions
- Does pinning fix a circle's size as well as its center? Here it fixes both.
- What is the tolerance measured in? Here it's a fraction of the smaller circle's radius, so that it
  means the same in any units, and shrinking a circle to a speck can't pass for a contact.
- Should a contact that couldn't be achieved stop the print? Here only an overlap does.
- May one circle enclose the others, as a frame? Here a circle inside another overlaps it.

## Rules that must always hold
1. A circle that I pinned keeps exactly its center and its size.
2. Every pair that I asked to touch either touches or is listed, and no pair that touches is listed.
3. No print is made while two circles overlap by more than the tolerance.
4. No pixel is reflected through the same circle twice in a row.
5. A pixel is only reflected through a circle that contains it, and goes on until it escapes or
   reaches the limit on reflections.
6. My layout file is never overwritten.
