# Lace From Circle Mirrors

Place some circles roughly, and say which should touch. `lace` adjusts their centers and sizes until
they do, and then reflects every pixel through them until it escapes. It saves a print of the nested
pearls that appear, as a PPM, and a plain diagram of the adjusted circles, as an SVG. For a press,
it can also save a plate for each of your inks.

    stet build -o tmp/lace
    tmp/lace examples/flower.lace
    tmp/lace examples/gasket.lace --center 2.4 4 --zoom 4 --size 800 --print detail.ppm

## The layout

    # Four circles that all touch make the Apollonian gasket.
    circle top 0 10 8
    circle left -9 -5 9 pinned
    circle right 9 -5 9 pinned
    circle heart 0 0 2
    ring top left right
    touch heart top left right

| Line | Meaning |
|-|-|
| `circle NAME X Y RADIUS` | A circle, in any units, with y running up. Add `pinned` to keep it as it is. |
| `touch A B C ...` | A touches each of the others. |
| `ring A B C ...` | Each touches the next, and the last touches the first. |
| `ink NAME #RRGGBB A B ...` | These circles take this ink. Its name has only a to z, 0 to 9 and hyphens. |
| `paper #RRGGBB` | The paper's color, in place of the dark blue #141a33. |
| `# ...` | A comment, on a line of its own. |

Declare a circle before you name it in a contact or an ink. Every gap that touching circles close off
becomes an ivory pearl: a round one between three circles, and usually a frilled one between more. The
pearls' reflections are dyed by the circles that they pass through. A circle takes at most one ink,
and one with none gets a color from its place in the layout. Two inks may share a color, but not a name.

A free circle's radius stays from a tenth of its sketched radius to ten times it. A contact that isn't
met within that limit is given up and listed. If one that you meant is listed, sketch the circle nearer
its intended size, and near the circles that it should touch. A circle that can't get clear of the
others within the limit is moved out to the right of them all.

Parts of a layout that have no contact between them, and don't run into one another, each come out as
they would alone.

Coordinates are within ±1e12, radii are from 1e-12 to 1e12, and a coordinate is at most 1e9 times its
circle's radius. `--zoom` is from 1e-9 to 1e9, and `--size` and `--max-reflections` are from 1 to a
million.

For a straight mirror, use a huge circle. Every closed gap has its pearl for radii up to 1e10 times
apart. Radii some 1e12 times apart are accepted, but a gap can then pass for a touch, and the report may
not paste back. Hundreds of circles with impossible contacts may take minutes.

## Plates

    tmp/lace examples/posy.lace --plates posy

This also saves posy-madder.ppm, posy-indigo.ppm and posy-ochre.ppm. A plate has the print's size and
view, and is black where its ink goes and white elsewhere. Every circle needs an ink.

The print is then a flat proof, in just your inks and your paper. Each pixel's center is followed to
the place where it lands, whose walls are the circles that border it.

1. If it was reflected through a circle that isn't one of those walls, it takes the ink of the last
   such circle. So dyed pearls are solid.
2. Otherwise, in a closed gap and after an odd number of reflections, it takes the ink of the last
   circle. So ivory pearls are striped.
3. Any other pixel is bare paper.

Each plate takes about as long as the proof. If a run stops before its plate lines, some plates may
still be those of an earlier run, so run it again before you go to press.

## Register marks

    tmp/lace examples/posy.lace --plates posy --marks 24

This puts a bar of your inks flush in each corner, along the top or the bottom edge. If a plate slips
at the press, you'll see a step or a gap in the bar. Each ink has a square, here 24 pixels on a side,
and in all four bars they run from left to right in the order of the `ink` lines.

A square has its ink's color in the print, is black on that ink's plate, and counts in its plate line.
It's white on the other plates, so it hides any lace that reaches that corner. The pictures keep their
size and view, and the diagram gets no bars.

The left and right bars may just meet, so 2 × N × the number of inks can be at most `--size`.

## Options

| Option | Default | Meaning |
|-|-|-|
| `--print PATH` | lace.ppm | Where to save the print. |
| `--diagram PATH` | circles.svg | Where to save the diagram. |
| `--plates PREFIX` | no plates | Save `PREFIX-NAME.ppm` for each ink, and make the print flat. |
| `--marks N` | no marks | Add register marks, whose squares are N pixels on a side. At least 1, and needs `--plates`. |
| `--tolerance N` | 0.001 | The gap or overlap allowed, as a fraction of the smaller radius. At least 1e-12, and below 1. |
| `--size N` | 1600 | The print's width and height in pixels. |
| `--center X Y`, `--zoom N` | the whole lace | Where to look, and how closely. |
| `--max-reflections N` | 10000 | When to give up on a pixel, and leave it ivory, or bare paper with `--plates`. |

## The report

Standard output lists the adjusted circles, and then anything that's wrong, by pair:

    unmet contact: a and b are 0.25 apart
    overlap: p and q are 4 too close

Once the print and every plate are saved, it ends with each plate's number of black pixels:

    plate madder: 17 of 64 pixels

In the diagram, pinned circles are gray, contacts are dots, unmet contacts are red dashes and
overlapping circles are outlined in red. It shows the whole layout, so beside a huge circle you have
to zoom in to see the others. Its lines then stay thin. No circle, name or dot has a size of 0, and each
circle is placed and sized to within a hundredth of its drawn radius. That holds while the layout is at
most 1e12 times as wide as its smallest radius, so it covers radii 1e10 times apart in a layout ten
times as wide as its largest circle. Your viewer may give out sooner: a browser keeps about seven digits.

The exit code is 0 if the print and any plates were made, even with unmet contacts. It's 1 if an overlap
stopped them, 2 for a mistake in the layout or the options, and 3 if something couldn't be written.

## What's proved

- **Your layout and options are the ones that are used.** The file that you name is read, and is
  adjusted once, to the tolerance that you asked for. The report, the diagram and the print are all
  made from that one result.
- **A pinned circle keeps exactly its center and its size.**
- **No circle is more than ten times larger or smaller than you sketched it.**
- **The report lists just the requested pairs that don't touch, and just the pairs that overlap.** Its
  only other lines are one for each circle and one for each plate. That a contact gets met when it
  could be is only tested.
- **An overlap stops the print just when one is listed.** Overlaps are checked on every run, and it's
  proved that the check covers every pair and can't be skipped. Exit code 1 always comes with a listed
  overlap and the diagram, and 0 with no overlap and every picture saved. Neither an unmet contact nor
  circles that count as touching can stop the print.
- **No point is reflected through the same circle twice in a row.** It's reflected only through a
  circle that contains it, and goes on until no other circle does or it reaches your limit.
- **Each pixel of the lace is colored by its own reflections.** A glossy pixel blends four points, and
  a flat one follows its center, by the three rules under Plates. Each circle has the ink that you gave
  it, and the paper and the print's size are the ones that you asked for.
- **Laid over one another in their inks, on your paper, the plates give exactly the print.** Each is
  pure black and white, and no pixel is black on two. With `--plates`, nothing is saved unless every
  circle has an ink.
- **Each plate's line gives exactly its number of black pixels.** The lines are in the order of the
  inks, and come only once the print and every plate are saved.
- **With `--marks`, every plate has its four squares, whole, just where the print shows them.** They
  have the size that you asked for and the order of your inks, and outside the bars every pixel is as
  it would be without them. The two points above hold with marks too. If the bars don't fit, or you
  leave out `--plates`, nothing is saved or reported.
- **Each picture is saved at the path that you give for it,** and each plate at the one for its ink.
  The default names, and how a plate's name is put together, are only tested.
- **No picture is saved over your layout, nor over another picture of the same run.** That's checked
  just before each picture's saving begins, by asking the system whether two paths lead to one file.
  It's proved that no save can skip the check, that the layout is checked again after the adjusting,
  the report and each earlier save, and that nothing else changes a file. That the check sees through
  links is only tested. It can miss a link that another program makes in the instant between the check
  and the start of the save. And it knows the layout by the name that you gave, so it doesn't protect
  one that you move or rename during the run.

These rules rely on some jobs that are only tested:

- Understanding the layout's text and the command line, and refusing mistakes in them.
- The geometry: how far apart two circles are, whether that counts as a touch or an overlap, whether a
  circle contains a point, and where it reflects it.
- Finding the closed gaps and their walls. So it isn't proved that every gap gets its pearl, and the
  print and the plates can agree and still both lack one.
- Choosing which part of the plane is shown, and working out and blending the glossy colors.
- Writing it all out: the names and measurements in the report, the messages, the diagram, and the
  bytes of the print and plate files. That includes leaving no picture half written if a save fails.

The proofs don't show that a run ends, or that it never crashes. They're about the computer's rounded
numbers, and not exact geometry.

## What's only tested

- All that's named as such above.
- That contacts get met, and that free circles get clear, so that the size limit doesn't cost a print.
  The search starts from your sketch, so it can miss an arrangement that's far from it or close to the
  size limit, or now and then one whose sizes differ enormously. It then lists the contacts that it
  gave up. Up to 1,000 equal beads, evenly spaced around a pinned heart, meet every contact within 10
  seconds, even from far away, if equal beads could within the size limit. They needn't come out
  equal. With 2,000, it can miss a necklace whose beads have to shrink almost to the limit.
- That parts which never meet don't change one another.
- That the closest contact wins a conflict, that the listed circles still touch when they're pasted
  back, and that the default view holds the whole lace.
- That a layout with no inks or paper keeps its report and its glossy print, and that inks change
  neither the circles nor the diagram.
- That a run without `--marks` keeps the report and the pictures that it had before there were marks.
- The print's look. Whole prints, glossy and flat, are compared, byte for byte, with a plain version
  in many views and at several limits. The gaps, the inks and the pearls' shape and shine, which that
  version shares, have tests of their own. So do `--center`, `--zoom`, and the ivory of a pixel that's
  given up.
- The diagram's marks and how exactly they're placed, and which failures exit with 2 and which with 3.
