# Lace From Circle Mirrors

Place some circles roughly, and say which should touch. `lace` adjusts their centers and sizes until
they do, and then reflects every pixel through them until it escapes. It saves a print of the nested
pearls that appear, as a PPM, and a plain diagram of the adjusted circles, as an SVG.

    stet build -o tmp/lace
    tmp/lace examples/flower.lace
    tmp/lace examples/gasket.lace --center 2.4 4 --zoom 4 --size 800 --print detail.ppm

## The layout

    # Four circles that all touch make the Apollonian gasket.
    circle top 0 10 8
    circle left -9 -5 9 pinned
    circle right 9 -5 9 pinned
    circle heart 0 0 2
    ring top left right
    touch heart top left right

| Line | Meaning |
|-|-|
| `circle NAME X Y RADIUS` | A circle, in any units, with y running up. Add `pinned` to keep it as it is. |
| `touch A B C ...` | A touches each of the others. |
| `ring A B C ...` | Each touches the next, and the last touches the first. |
| `# ...` | A comment, on a line of its own. |

Declare a circle before you name it in a contact. Every gap that touching circles close off becomes
an ivory pearl: a round one between three circles, and usually a frilled one between more. Each
circle has an ink, and the pearls' reflections are dyed by the circles that they pass through.

A free circle's radius stays from a tenth of its sketched radius to ten times it. A contact that isn't
met within that limit is given up and listed. If one that you meant is listed, sketch the circle nearer
its intended size, and near the circles that it should touch. A circle that can't get clear of the
others within the limit is moved out to the right of them all.

Radii some 1e12 times apart are accepted, but a gap can then pass for a touch, and the report may not
paste back. Hundreds of circles with impossible contacts may take minutes.

## Options

| Option | Default | Meaning |
|-|-|-|
| `--print PATH` | lace.ppm | Where to save the print. |
| `--diagram PATH` | circles.svg | Where to save the diagram. |
| `--tolerance N` | 0.001 | The gap or overlap allowed, as a fraction of the smaller radius. At least 1e-12, and below 1. |
| `--size N` | 1600 | The print's width and height in pixels. |
| `--center X Y`, `--zoom N` | the whole lace | Where to look, and how closely. |
| `--max-reflections N` | 10000 | When to give up on a pixel, and leave it ivory. |

## The report

Standard output lists the adjusted circles, and then anything that's wrong, by pair:

    unmet contact: a and b are 0.25 apart
    overlap: p and q are 4 too close

In the diagram, pinned circles are gray, contacts are dots, unmet contacts are red dashes and
overlapping circles are outlined in red.

The exit code is 0 if the print was made, even with unmet contacts. It's 1 if an overlap stopped the
print, 2 for a mistake in the layout or the options, and 3 if something couldn't be written.

## What's proved

Each point ends with where its proof stops.

- **Your layout and options are the ones that are used.** The file that you name is read, and is
  adjusted once, to the tolerance that you asked for. The report, the diagram and the print are all
  made from that one result. Understanding the layout's text and the command line is only tested.
- **A pinned circle keeps exactly its center and its size** in that result. Writing its numbers and
  drawing it are only tested.
- **No circle is more than ten times larger or smaller than you sketched it** in that result. Writing
  its radius and drawing it are only tested, and so is that a contact within the limit gets met.
- **The report lists just the requested pairs that don't touch, and just the pairs that overlap.**
  It has a line for each of those and for each circle, and a run puts nothing else on standard output.
  The circles were settled only for contacts that they meet. The distance between two circles, what
  counts as touching, and all that a line says of its circles are only tested.
- **An overlap stops the print just when one is listed.** A print is saved only if no two circles
  overlap beyond the tolerance. That's checked on every run, and it's proved that the check covers
  every pair, can't be skipped and agrees with the report. So exit code 1 always comes with a listed
  pair and the diagram, and 0 with none and with both pictures saved. Once the report is out, nothing
  else keeps the print from being tried, such as an unmet contact or circles that count as touching.
  Measuring an overlap is only tested.
- **No point is reflected through the same circle twice in a row.** It's reflected only through a
  circle that contains it, and goes on until no other circle does or it reaches your limit. The
  formulas for containing and reflecting are only tested.
- **Each pixel is colored by its own reflections.** It's a blend of four points, each of which is
  shaded by its own sequence and no other's. Every row is handed on once and in order, at the size
  that you asked for. Which part of the plane is shown, which color a sequence gets, the blending, and
  that the file holds just its header and those rows are only tested.
- **Each picture is saved at the path that you give for it.** The default names are only tested.
- **No picture is saved over your layout, nor the print over the diagram.** That's checked on every
  run, by asking the system whether two paths lead to one file. It's proved that no save can skip the
  check, and that nothing else changes a file. That the check sees through links is only tested, and
  it can't cover a link that another program changes during the run.

The proofs don't show that a run ends without a panic, or that a good layout is accepted. They're
about the computer's rounded numbers, and not exact geometry.

## What's only tested

- All that's named as such above.
- That contacts get met, and that free circles get clear, so that the size limit doesn't cost a print.
  The search starts from your sketch, so it can miss an arrangement that's far from it or close to the
  size limit, or now and then one whose sizes differ enormously. It then lists the contacts that it
  gave up.
- That the closest contact wins a conflict, that the listed circles still touch when they're pasted
  back, and that the default view holds the whole lace.
- The print's look. Whole prints are compared, byte for byte, with a plain version in many views and
  at several limits. The gaps, the inks and the pearls' shape and shine, which that version shares,
  have tests of their own. So do `--center`, `--zoom`, and the ivory of a pixel that's given up.
- The diagram's marks, and which failures exit with 2 and which with 3.
