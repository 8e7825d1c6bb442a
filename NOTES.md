# Notes

## Open questions
- Does pinning fix a circle's size as well as its center? Here it fixes both.
- What is the tolerance measured in? Here it's a fraction of the smaller circle's radius, so that it
  means the same in any units, and shrinking a circle to a speck can't pass for a contact.
- Should a contact that couldn't be achieved stop the print? Here only an overlap does.
- May one circle enclose the others, as a frame? Here a circle inside another overlaps it.
- Should deleting an unmet contact from the layout always leave the circles as they were? Here it
  nearly always does. But the search tries contacts in batches, so it can then keep a different set
  of the others, and now and then a smaller one. Trying each contact in turn would be far slower.
- Should a contact be given up rather than met by a drastic change? Here there's no limit, so
  contacts that cross in the sketch can shrink circles to specks, or grow them a thousandfold. A limit
  would list such contacts as unmet, and with them some that were really meant.
- Should what's finer than rounding be refused? Here it's accepted. At a tolerance of 1e-14 easy
  contacts are given up, and at 1e-16 rounding alone can stop a print. With radii some 1e12 times
  apart, a gap can pass for a touch. Any fixed limit would also refuse layouts that work.
- Do layouts of hundreds of circles with impossible contacts matter? Here they're slow: 1,024 circles
  take half a second, but a minute with one impossible contact, and 256 with 74 unmet ones take two
  minutes. Giving up sooner would lose some contacts that can be met.

## Rules that must always hold
1. A circle that I pinned keeps exactly its center and its size.
2. Every pair that I asked to touch either touches or is listed, and no pair that touches is listed.
3. No print is made while two circles overlap by more than the tolerance. Every such pair is listed,
   and a print that's refused for an overlap always comes with one.
4. No pixel is reflected through the same circle twice in a row.
5. A pixel is only reflected through a circle that contains it, and goes on until it escapes or
   reaches the limit on reflections. Its color comes from its own reflections.
6. My layout file is never overwritten, even through a link.

## Other rules
- Free circles that overlap are pushed apart, even if they weren't asked to touch. One that's wedged
  with no way out starts again to the right of all the others.
- When contacts conflict, those sketched closest to touching win. One that's given up has no effect
  on the circles: they come out as if only the others that were kept had been asked for. It isn't
  listed if its circles come to touch anyway.
- Two circles that are within the tolerance don't close off a gap if another lies in the slit between
  them.
- The report gives a pinned circle exactly, and a free one to at least seven digits, with as many more
  as the tolerance needs, so that its line can be pasted back and pinned.
- A run that's interrupted leaves any earlier print as it was, and may leave a hidden partial file
  beside it until that print is next saved.
- An overlap still saves the diagram, and leaves any earlier print as it was.
- The print and the diagram can't be the same file.
- A pair that was asked to touch and overlaps instead is listed both as unmet and as an overlap.
- Inks go to the circles in the layout's order, and repeat after seven.
- The same layout and options always give the same pictures.
- Coordinates are within ±1e12, radii are from 1e-12 to 1e12, and a coordinate is at most 1e9 times
  its circle's radius, so that floating point can cope. `--zoom` is from 1e-9 to 1e9, and `--size`
  and `--max-reflections` are from 1 to a million.
