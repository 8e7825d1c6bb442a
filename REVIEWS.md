# Reviews

## 2027-01-08, at 8d9529d

Two bugs, neither to do with register marks.

### 1. Beside a huge circle, pearls vanish from the print and the plates, with no warning

A huge circle is the only way to make a straight mirror. This one is within the limits in NOTES.md, and
far short of the radii "some 1e12 times apart" that README.md warns of.

    circle floor 0 -1e8 1e8 pinned
    circle a 0 1 1
    circle b 2 1 1
    ring floor a b
    ink red #b8323c floor a b

Run it with `--size 100 --plates p`.

- **Right answer:** one striped pearl, since "every gap that touching circles close off becomes an ivory
  pearl". With the `floor` line moved below `b`, the program gives it: `plate red: 3208 of 10000 pixels`.
- **What it did:** it listed no unmet contact, exited with 0, and saved a blank plate:
  `plate red: 0 of 10000 pixels`.

The loss can be partial, and the glossy print has it too. This gasket loses one of its three ivory
pearls, and that pearl's reflections:

    circle floor 0 -1e9 1e9 pinned
    circle a 0 1.2 1
    circle b 3 1 1
    circle c 1 0.3 0.2
    ring floor a b
    touch c floor a b
    ink red #b8323c floor a
    ink blue #1f3a5f b c

With the same options, its plates have 1853 and 984 black pixels. With `floor` below `c`, the circles
are reported the same, and the plates have 2822 and 1648. Of 60 such sketches at each size of floor, the
two orders gave clearly different prints for 41 at 1e8, 25 at 1e9, 10 at 1e10, and none at 1e4, 1e6 or 1e7.

### 2. A necklace whose contacts can all be met takes over 11 minutes, and loses a third of them

These are 300 equal beads, evenly spaced at a distance of 100, around a pinned heart of radius 80:

    awk -v n=300 -v r=0.52 -v h=80 'BEGIN { for (i = 0; i < n; i++) {
      a = 2 * atan2(0, -1) * i / n; all = all " c" i
      printf "circle c%d %.2f %.2f %s\n", i, 100 * cos(a), 100 * sin(a), r }
      print "ring" all; print "circle h 0 0", h, "pinned"; print "touch h" all }' > necklace
    tmp/main necklace --size 1

- **Right answer:** all 600 contacts met, in seconds. Each bead need only move straight in and grow
  to 0.8466, or 1.6 times its size. Pinned there, the program lists nothing. With `r=1.05` it meets them
  all in 0.06 s. README.md allows a miss far from the sketch, but warns of minutes only for impossible
  contacts, so the bug is the time.
- **What it did:** it ran for 11 min 30 s, and listed 196 contacts as unmet.

With `n=200 r=1.57 h=50`, which can also be met, it took 62 s and listed 153 of 400.

### For the owner to decide

README.md or NOTES.md names each of these gaps. I saw each one, and don't count it as a bug.

- **A link made during a run can cost the layout.** Once the first plate was saved, I linked the last
  plate's name to the layout. The plate replaced the layout, and the plate lines came as usual.
- **An interrupted run leaves a new print with old plates.** The marks don't give that away, since
  they're the same in any view. Only the missing plate lines do.
- **The search misses some plain arrangements.** The necklace with `n=60 r=5.23 h=50` lists
  `c5 and h are 6.15 apart`, though equal beads of radius 2.761 meet everything.

### Also tried, with nothing wrong

- 4,000 random layouts, at tolerances from 1e-12 to 0.99, checked by a separate script: pins, the size
  limit, both lists, the plates' overlay and counts, and every pixel with and without marks. They
  included black, white and equal inks, and bars that just meet.
- 8,000 points of 200 flat prints (334 of them inked), against a model that finds walls another way.
- Bad, missing and barely fitting values of `--marks`, odd prefixes, and folders and devices as outputs.
- Markup and non-Latin names, CRLF, a layout cut short or given twice, and a report piped back in.
- Circles sketched up to a million radii apart, on opposite sides of a pinned one, or 100 on one spot.
