# Notes

## Open questions
None.

## Rules that must always hold
1. A circle that I pinned keeps exactly its center and its size.
2. Every pair that I asked to touch either touches or is listed, and no pair that touches is listed.
3. No print is made while two circles overlap by more than the tolerance. Every such pair is listed,
   and a print that's refused for an overlap always comes with one.
4. No pixel is reflected through the same circle twice in a row.
5. A pixel is only reflected through a circle that contains it, and goes on until it escapes or
   reaches the limit on reflections. Its color comes from its own reflections.
6. My layout file is never overwritten, even through a link. If a picture's name leads to it by the
   time that its saving begins, the run stops with exit code 2, and gives no plate lines.
7. No circle comes out more than ten times larger or smaller than I sketched it.
8. Laid over one another in their inks, on my paper, the plates give exactly the print, and no pixel
   is black on two plates. With `--marks`, every plate also has its four squares, whole, just where
   the print shows them, and outside the bars every pixel is as it would be without them.
9. Each plate's line gives exactly its number of black pixels.
10. Every circle is in the diagram, within the limit that README.md gives.
11. Every closed gap gets its pearl, in whatever order I declare the circles, at least for radii up to
    1e10 times apart.
12. Parts of my layout that never meet each come out as they would alone. The one exception is a
    wedged circle, which can't get clear within the size limit. It starts again to the right of all
    the others, so that the limit never costs a print.

## Other rules

### Adjusting
- Circles are in one part if a contact that's kept joins them, even through a pinned circle, or if they
  overlap in the sketch. Parts that overlap once they're adjusted have met, and are adjusted again as
  one. A circle that just passes over another part on its way hasn't met it.
- Free circles that overlap are pushed apart, even if they weren't asked to touch. A circle inside
  another overlaps it.
- A circle that would resize too much to meet a contact or get clear moves instead, if it can.
- A contact that's given up has no effect on the circles: they come out as if only the others that
  were kept had been asked for. It isn't listed if its circles come to touch anyway. Deleting it from
  the layout may now and then change which others are kept.

### The report
- It gives a pinned circle exactly, and a free one to at least seven digits, with as many more as the
  tolerance needs. A radius is given exactly if rounding would take it past the size limit. The
  layout's smallest circle sets the number of digits, even for another part.
- A pair that was asked to touch and overlaps instead is listed both as unmet and as an overlap.

### The pictures
- The same layout and options always give the same pictures.
- Two circles that are within the tolerance don't close off a gap if another lies in the slit between
  them.
- A circle with no ink takes one of seven colors by its place among all the circles, inked or not.
- Naming a circle twice on one `ink` line inks it twice, which is a mistake.
- The diagram's numbers are in hundredths of a pixel, unless a circle or a name is too small for that.
  Then they all have every digit, and a contact's dot shrinks if it would hide another circle.

### Saving
- The diagram is saved first, then the print, and then the plates in the order of the `ink` lines. A
  run that stops partway, as it does for an overlap, keeps those that it saved, and leaves the rest as
  they were. One that's interrupted may also leave a hidden partial file beside the print or plate
  that it was saving, until that picture is next saved.
- The plate of an ink that's no longer in the layout isn't removed.
- No two of the layout, the diagram, the print and the plates can be the same file. Two names for a
  file that doesn't exist yet are refused only once the first has been saved.
- A plate whose name is a link is saved where the link leads, as the print is.
