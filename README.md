# Lace From Circle Mirrors

`lace` is a command for printmakers. It draws the endless necklaces of pearls that appear when touching
circles act as mirrors for one another. You place some circles roughly, and say which should touch. It
adjusts their centers and sizes until they do, and then reflects every pixel through them until it
escapes. It saves a print as a PPM, and a plain diagram of the adjusted circles as an SVG. For a press,
it can also save a plate for each of your inks.

## From a layout to a print and plates

A layout is a text file. This one is examples/posy.lace:

    # Six petals around a heart, in three inks on cream paper.
    circle heart 0 0 10 pinned
    circle a 0 22 12
    circle b 16 9 8
    circle c 19 -11 12
    circle d 0 -18 8
    circle e -19 -11 12
    circle f -16 9 8
    ring a b c d e f
    touch heart a b c d e f

    ink madder #b8323c heart
    ink indigo #1f3a5f a c e
    ink ochre #d9a520 b d f
    paper #f6ecdc

Build the command, and give it the layout:

    stet build -o tmp/lace
    tmp/lace examples/posy.lace

It saves a glossy print in lace.ppm and the diagram in circles.svg, and lists the adjusted circles:

    circle heart 0 0 10 pinned
    circle a 0 22.31665 12.31665
    circle b 15.961026 9.129313 8.38746
    circle c 19.163346 -11.207723 12.200155
    circle d 0 -18.198488 8.198488
    circle e -19.163346 -11.207723 12.200155
    circle f -15.961026 9.129313 8.38746

When you like the print, ask for plates:

    tmp/lace examples/posy.lace --plates posy

This also saves posy-madder.ppm, posy-indigo.ppm and posy-ochre.ppm, and lace.ppm now shows what they
will print together. After the same circles, it gives each plate's number of black pixels:

    plate madder: 524598 of 2560000 pixels
    plate indigo: 334636 of 2560000 pixels
    plate ochre: 237038 of 2560000 pixels

There are three more layouts in examples/. This looks closely at a part of one:

    tmp/lace examples/gasket.lace --center 2.4 4 --zoom 4 --size 800 --print detail.ppm

## The layout

| Line | Meaning |
|-|-|
| `circle NAME X Y RADIUS` | A circle, in any units, with y running up. Add `pinned` to keep it as it is. |
| `touch A B C ...` | A touches each of the others. |
| `ring A B C ...` | Each touches the next, and the last touches the first. |
| `ink NAME #RRGGBB A B ...` | These circles take this ink. Its name has only a to z, 0 to 9 and hyphens. |
| `paper #RRGGBB` | The paper's color, in place of the dark blue #141a33. |
| `# ...` | A comment, on a line of its own. |

Declare a circle before you name it in a contact or an ink. Every gap that touching circles close off
becomes an ivory pearl: a round one between three circles, and usually a frilled one between more. The
pearls' reflections are dyed by the circles that they pass through. A circle takes at most one ink,
and one with none gets a color from its place in the layout. Two inks may share a color, but not a name.

When contacts conflict, those that you sketched closest to touching win. Parts of a layout that have no
contact between them, and don't run into one another, each come out as they would alone. For a straight
mirror, use a huge circle.

## Options

| Option | Default | Meaning |
|-|-|-|
| `--print PATH` | lace.ppm | Where to save the print. |
| `--diagram PATH` | circles.svg | Where to save the diagram. |
| `--plates PREFIX` | no plates | Save `PREFIX-NAME.ppm` for each ink, and make the print flat. |
| `--marks N` | no marks | Add register marks, whose squares are N pixels on a side. It needs `--plates`. |
| `--tolerance N` | 0.001 | The gap or overlap allowed, as a fraction of the smaller radius. |
| `--size N` | 1600 | The print's width and height in pixels. |
| `--center X Y`, `--zoom N` | the whole lace | Where to look, and how closely. |
| `--max-reflections N` | 10000 | When to give up on a pixel, and leave it ivory, or bare paper with `--plates`. |

## The report and the diagram

Standard output lists the adjusted circles, in lines that you can paste back into the layout and pin.
It then lists anything that's wrong, by pair:

    unmet contact: a and b are 0.25 apart
    overlap: p and q are 4 too close

The plate lines come last, once the print and every plate are saved.

In the diagram, pinned circles are gray, contacts are dots, unmet contacts are red dashes and
overlapping circles are outlined in red. It shows the whole layout, so beside a huge circle you have
to zoom in to see the others. Its lines then stay thin.

The exit code is 0 if the print and any plates were made, even with unmet contacts. It's 1 if an overlap
stopped them, 2 for a mistake in the layout or the options, and 3 if something couldn't be written.

## Plates

A plate has the print's size and view, and is black where its ink goes and white elsewhere. With
`--plates`, every circle needs an ink, and the print is a flat proof, in just your inks and your paper.
Each pixel's center is followed to the place where it lands, whose walls are the circles that border it.

1. If it was reflected through a circle that isn't one of those walls, it takes the ink of the last
   such circle. So dyed pearls are solid.
2. Otherwise, in a closed gap and after an odd number of reflections, it takes the ink of the last
   circle. So ivory pearls are striped.
3. Any other pixel is bare paper.

## Register marks

    tmp/lace examples/posy.lace --plates posy --marks 24

This puts a bar of your inks flush in each corner, along the top or the bottom edge. If a plate slips
at the press, you'll see a step or a gap in the bar. Each ink has a square, here 24 pixels on a side,
and in all four bars they run from left to right in the order of the `ink` lines.

A square has its ink's color in the print, is black on that ink's plate, and counts in its plate line.
It's white on the other plates, so it hides any lace that reaches that corner. The pictures keep their
size and view, and the diagram gets no bars.

## Limits

### Numbers

- Coordinates are within ±1e12, radii are from 1e-12 to 1e12, and a coordinate is at most 1e9 times its
  circle's radius.
- `--tolerance` is at least 1e-12 and below 1, and `--zoom` is from 1e-9 to 1e9. `--size` and
  `--max-reflections` are from 1 to a million.
- `--marks N` is at least 1. The left and right bars may just meet, so 2 × N × the number of inks can be
  at most `--size`.

### Adjusting

- A free circle's radius stays from a tenth of its sketched radius to ten times it. A contact that isn't
  met within this size limit is given up and listed. A circle that can't get clear of the others within
  it is moved out to the right of them all.
- The search starts from your sketch, so it can miss an arrangement that's far from it or close to the
  size limit, or now and then one whose sizes differ enormously. If a contact that you meant is listed,
  sketch the circle nearer its intended size, and near the circles that it should touch.
- Sketching closer can't help where rounding is coarser than the tolerance, as it is at the finest
  tolerance far from the origin. With 1e6 added to its coordinates, examples/flower.lace loses contacts
  at `--tolerance 1e-12`, but meets them all at 1e-9. Circles with a radius of about 1 that rest on one
  of 1e4 can lose contacts at 1e-12 too.
- Up to 1,000 equal beads, evenly spaced around a pinned heart, meet every contact within 10 seconds,
  even from far away, if equal beads could within the size limit. They needn't come out equal. A
  necklace can be slow or miss contacts if its heart isn't pinned, or if it has 2,000 beads that have to
  shrink almost to the limit.
- Hundreds of circles with impossible contacts may take minutes.

### Huge circles

- Every closed gap has its pearl for radii up to 1e10 times apart. Radii some 1e12 times apart are
  accepted, but a gap can then pass for a touch, and the report may not paste back.
- In the diagram, no circle, name or dot has a size of 0, and each circle is placed and sized to within
  a hundredth of its drawn radius. That holds while the layout is at most 1e12 times as wide as its
  smallest radius, so it covers radii 1e10 times apart in a layout ten times as wide as its largest
  circle. Your viewer may give out sooner, since a browser keeps about seven digits.

### Prints and plates

- A deep zoom on a contact can take minutes, as `--center 0 -5 --zoom 1e4` does on examples/gasket.lace.
  Most pixels there reach `--max-reflections` and are given up, and the report doesn't tell you so.
- Each plate takes about as long as the flat proof.
- If a run stops before its plate lines, some plates may still be those of an earlier run, so run it
  again before you go to press.
- Two runs at once with the same `--plates` prefix can both give their plate lines, though each file
  holds only one run's plate. Give each run its own prefix, print and diagram.

## What's proved

- **Your layout and options are the ones that are used.** The file that you name is read, and is
  adjusted once, to the tolerance that you asked for. The report, the diagram and the print are all
  made from that one result.
- **A pinned circle keeps exactly its center and its size.**
- **No circle is more than ten times larger or smaller than you sketched it.**
- **The report lists just the requested pairs that don't touch, and just the pairs that overlap.** Its
  only other lines are one for each circle and one for each plate. That a contact gets met when it
  could be is only tested.
- **An overlap stops the print just when one is listed.** Overlaps are checked on every run, and it's
  proved that the check covers every pair and can't be skipped. Exit code 1 always comes with a listed
  overlap and the diagram, and 0 with no overlap and every picture saved. Neither an unmet contact nor
  circles that count as touching can stop the print.
- **No point is reflected through the same circle twice in a row.** It's reflected only through a
  circle that contains it, and goes on until no other circle does or it reaches your limit.
- **Each pixel of the lace is colored by its own reflections.** A glossy pixel blends four points, and
  a flat one follows its center, by the three rules under Plates. Each circle has the ink that you gave
  it, and the paper and the print's size are the ones that you asked for.
- **Laid over one another in their inks, on your paper, the plates give exactly the print.** Each is
  pure black and white, and no pixel is black on two. With `--plates`, nothing is saved unless every
  circle has an ink.
- **Each plate's line gives exactly its number of black pixels.** The lines are in the order of the
  inks, and come only once the print and every plate are saved.
- **With `--marks`, every plate has its four squares, whole, just where the print shows them.** They
  have the size that you asked for and the order of your inks, and outside the bars every pixel is as
  it would be without them. The two points above hold with marks too. If the bars don't fit, or you
  leave out `--plates`, nothing is saved or reported.
- **Each picture is saved at the path that you give for it,** and each plate at the one for its ink.
  The default names, and how a plate's name is put together, are only tested.
- **No picture is saved over your layout, nor over another picture of the same run.** That's checked
  just before each picture's saving begins, by asking the system whether two paths lead to one file.
  It's proved that no save can skip the check, that the layout is checked again after the adjusting,
  the report and each earlier save, and that nothing else changes a file. That the check sees through
  links is only tested. It can miss a link that another program makes in the instant between the check
  and the start of the save. And it knows the layout by the name that you gave, so it doesn't protect
  one that you move or rename during the run.

The proofs don't show that a run ends, or that it never crashes. They're about the computer's rounded
numbers, and not exact geometry.

## What's only tested

The proved rules rely on these jobs, which are only tested:

- The layout's text and the command line are understood, and mistakes in them are refused.
- The geometry says how far apart two circles are, whether that counts as a touch or an overlap, whether
  a circle contains a point, and where it reflects it.
- The closed gaps and their walls are found. So it isn't proved that every gap gets its pearl, and the
  print and the plates can agree and still both lack one.
- The right part of the plane is shown, and the glossy colors are worked out and blended.
- The names and measurements in the report, the messages, the diagram, and the bytes of the print and
  plate files are written out correctly. A save that fails leaves no picture half written.

These are only tested too:

- Contacts get met, and free circles get clear, so that the size limit doesn't cost a print.
- The closest contact wins a conflict, and parts that never meet don't change one another.
- The listed circles still touch when they're pasted back, and the default view holds the whole lace.
- The four examples give the expected reports and pictures, byte for byte. Inks change neither the
  circles nor the diagram.
- The print looks as it should. Whole prints, glossy and flat, are compared, byte for byte, with a plain
  version in many views and at several limits. The gaps, the colors and the pearls' shape and shine,
  which that version shares, have tests of their own. So do `--center`, `--zoom`, and the ivory of a
  pixel that's given up.
- The diagram has the right marks in the right places.
- A mistake exits with 2, and a failure to write with 3.

## Working on it

src/main.stet is the command. It reads the layout with layout.stet, adjusts it with arrangement.stet,
and writes the results with report.stet, diagram.stet, lace.stet and plates.stet.

To adjust a layout, wedges.stet lifts out the wedged circles, and choosing.stet chooses among contacts
that conflict. Both call parts.stet, which adjusts each part by itself. That calls searching.stet, which
tries the numerical method of settling.stet in one way after another.

A module's tests are in it or beside it. Those in src/command/ run the whole command on a simulated
machine, and test/run.sh runs the built one. A change has to pass both of these:

    stet prove --thorough
    stet test --thorough --scripts
