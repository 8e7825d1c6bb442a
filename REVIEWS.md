# Reviews

## 2027-01-08, at 8d9529d

Two bugs, neither to do with register marks.

### 1. Beside a huge circle, pearls vanish from the print and the plates, with no warning

A huge circle is the only way to make a straight mirror. This one is within the limits in NOTES.md, and
far short of the radii "some 1e12 times apart" that README.md warns of.

    circle floor 0 -1e8 1e8 pinned
    circle a 0 1 1
    circle b 2 1 1
    ring floor a b
    ink red #b8323c floor a b

Run it with `--size 100 --plates p`.

- **Right answer:** one striped pearl, since "every gap that touching circles close off becomes an ivory
  pearl". With the `floor` line moved below `b`, the program gives it: `plate red: 3208 of 10000 pixels`.
- **What it did:** it listed no unmet contact, exited with 0, and saved a blank plate:
  `plate red: 0 of 10000 pixels`.

The loss can be partial, and the glossy print has it too. This gasket loses one of its three ivory
pearls, and that pearl's reflections:

    circle floor 0 -1e9 1e9 pinned
    circle a 0 1.2 1
    circle b 3 1 1
    circle c 1 0.3 0.2
    ring floor a b
    touch c floor a b
    ink red #b8323c floor a
    ink blue #1f3a5f b c

With the same options, its plates have 1853 and 984 black pixels. With `floor` below `c`, the circles
are reported the same, and the plates have 2822 and 1648. Of 60 such sketches at each size of floor, the
two orders gave clearly different prints for 41 at 1e8, 25 at 1e9, 10 at 1e10, and none at 1e4, 1e6 or 1e7.

### 2. A necklace whose contacts can all be met takes over 11 minutes, and loses a third of them

These are 300 equal beads, evenly spaced at a distance of 100, around a pinned heart of radius 80:

    awk -v n=300 -v r=0.52 -v h=80 'BEGIN { for (i = 0; i < n; i++) {
      a = 2 * atan2(0, -1) * i / n; all = all " c" i
      printf "circle c%d %.2f %.2f %s\n", i, 100 * cos(a), 100 * sin(a), r }
      print "ring" all; print "circle h 0 0", h, "pinned"; print "touch h" all }' > necklace
    tmp/main necklace --size 1

- **Right answer:** all 600 contacts met, in seconds. Each bead need only move straight in and grow
  to 0.8466, or 1.6 times its size. Pinned there, the program lists nothing. With `r=1.05` it meets them
  all in 0.06 s. README.md allows a miss far from the sketch, but warns of minutes only for impossible
  contacts, so the bug is the time.
- **What it did:** it ran for 11 min 30 s, and listed 196 contacts as unmet.

With `n=200 r=1.57 h=50`, which can also be met, it took 62 s and listed 153 of 400.

### For the owner to decide

README.md or NOTES.md names each of these gaps. I saw each one, and don't count it as a bug.

- **A link made during a run can cost the layout.** Once the first plate was saved, I linked the last
  plate's name to the layout. The plate replaced the layout, and the plate lines came as usual.
- **An interrupted run leaves a new print with old plates.** The marks don't give that away, since
  they're the same in any view. Only the missing plate lines do.
- **The search misses some plain arrangements.** The necklace with `n=60 r=5.23 h=50` lists
  `c5 and h are 6.15 apart`, though equal beads of radius 2.761 meet everything.

### Also tried, with nothing wrong

- 4,000 random layouts, at tolerances from 1e-12 to 0.99, checked by a separate script: pins, the size
  limit, both lists, the plates' overlay and counts, and every pixel with and without marks. They
  included black, white and equal inks, and bars that just meet.
- 8,000 points of 200 flat prints (334 of them inked), against a model that finds walls another way.
- Bad, missing and barely fitting values of `--marks`, odd prefixes, and folders and devices as outputs.
- Markup and non-Latin names, CRLF, a layout cut short or given twice, and a report piped back in.
- Circles sketched up to a million radii apart, on opposite sides of a pinned one, or 100 on one spot.

## 2027-01-08, second review, at 310eaec

This looked where the first didn't, and found two more bugs. The code hasn't changed since the first.

### 3. A contact in one part of a layout moves and resizes circles that have nothing to do with it

    circle a -1 0 1 pinned
    circle b 1 0 1 pinned
    circle c 0 0 1
    touch c a b
    circle moon 20 20 5

- **Right answer:** `circle moon 20 20 5`. SPEC.md adjusts circles until the chosen ones touch, and
  NOTES.md adds only pushing overlaps apart. The moon has no contact, and is nowhere near another
  circle. With `c` sketched at `0 0.01`, the program does leave it alone.
- **What it did:** `circle moon 20.2585493 22.1628622 7.2860908`, which is 46% larger. It listed
  nothing, and exited with 0.

It spoils finished work too. Add these lines to examples/posy.lace:

    circle p 99 0 1 pinned
    circle q 101 0 1 pinned
    circle s 100 0 1
    touch s p q

The posy, far away, comes out turned and lopsided in the print. Its top petal goes from x = 0 to -3.47,
and the twins `b` and `f` go from radius 8.39 to 8.21 and 9.70. With `s` at `100 0.01`, it stays symmetric.

The sketch needn't be symmetric: in the flower, `touch a d` shrinks an added `circle moon 100 100 10`
to 8.99. A distant lone circle changed in 311 of 4,000 crowded whole-number sketches with random
contacts, and in 2 of 4,000 rough sketches of a known packing.

### 4. Beside a huge circle, the diagram leaves out the others, even those that stop the print

    circle floor 0 -1e5 1e5 pinned
    circle a 0 2 1 pinned
    circle b 1 2 1 pinned

- **Right answer:** a diagram with all three circles, and with `a` and `b` "outlined in red", as README.md
  says. With a floor of 1e4, both have a radius and a red outline.
- **What it did:** it listed the overlap, but wrote both as `<circle cx="400" cy="36.37" r="0"/>`, with
  names of size 0. SVG draws nothing for those at any zoom, so the diagram has just the floor, and no red.

The same happens when the print is made. With the first layout of bug 1 and a floor of 1e6, `a`, `b` and
all three contact dots have a radius of 0. The report is right in both cases, so this is the lesser bug.

### For the owner to decide

I saw each of these, and don't count it as a bug.

- **The finest tolerance can still tear the flower apart.** Add 1e6 to all its coordinates, and
  `--tolerance 1e-12` lists 6 of its 14 contacts, with `f and g are 0.819 apart`. At 1e-9 it meets them
  all. Circles of about 1 on a floor of 1e4 lose contacts at 1e-12 too. Rounding is coarser than the
  tolerance there, and the contacts are listed, but README.md's advice to sketch closer can't help.
- **A deep zoom on a contact takes minutes.** The gasket with `--center 0 -5 --zoom 1e4` took
  3 min 51 s, against 0.3 s for the whole lace, and 66% of the print was plain ivory. That's the limit
  on reflections at work, but nothing says when pixels were given up.
- **Two runs at once with the same `--plates` prefix both give their plate lines.** Only one run's plate
  can be under each name, so plate lines don't always mean that the files are that run's, as NOTES.md
  suggests. I ran four at once, at different zooms.

### Also tried, with nothing wrong

- The default view, the diagram's XML and its number of marks, on 2,000 packings at scales from 1e-9 to
  1e8 and tolerances up to 0.9. No plate's lace was cropped.
- Pasting the report back with every circle pinned, on 8,000 layouts, some of them 1e6 from the origin.
- Deleting the listed contacts from the 4,000 crowded sketches. One changed, in the way that NOTES.md
  allows. No free circle's overlap stopped a print.
- 3,000 sketches of four circles crowded into one pinned gap, which met every contact.
- Glossy prints, by eye: rings of 60 and 300, a square grid, Ford circles, an island, and circles that
  don't touch. A print of 8,000 pixels a side took 29 s and 14 MB.
- Reaching the layout through /dev/stdin, /dev/fd, `..`, a trailing slash and odd links, none of which
  changed it. A named pipe as the print, and prefixes that are very long or aren't UTF-8.
