# Lace From Circle Mirrors

Place some circles roughly, and say which should touch. `lace` adjusts their centers and sizes until
they do, and then reflects every pixel through them until it escapes. It saves a print of the nested
pearls that appear, as a PPM, and a plain diagram of the adjusted circles, as an SVG.

    stet build -o tmp/lace
    tmp/lace examples/flower.lace
    tmp/lace examples/gasket.lace --center 2.4 4 --zoom 4 --size 800 --print detail.ppm

## The layout

    # Four circles that all touch make the Apollonian gasket.
    circle top 0 10 8
    circle left -9 -5 9 pinned
    circle right 9 -5 9 pinned
    circle heart 0 0 2
    ring top left right
    touch heart top left right

| Line | Meaning |
|-|-|
| `circle NAME X Y RADIUS` | A circle, in any units, with y running up. Add `pinned` to keep it as it is. |
| `touch A B C ...` | A touches each of the others. |
| `ring A B C ...` | Each touches the next, and the last touches the first. |
| `# ...` | A comment, on a line of its own. |

Declare a circle before you name it in a contact. Every gap that touching circles close off becomes
an ivory pearl: a round one between three circles, and usually a frilled one between more. Each
circle has an ink, and the pearls' reflections are dyed by the circles that they pass through.

## Options

| Option | Default | Meaning |
|-|-|-|
| `--print PATH` | lace.ppm | Where to save the print. |
| `--diagram PATH` | circles.svg | Where to save the diagram. |
| `--tolerance N` | 0.001 | The gap or overlap allowed, as a fraction of the smaller radius. |
| `--size N` | 1600 | The print's width and height in pixels. |
| `--center X Y`, `--zoom N` | the whole lace | Where to look, and how closely. |
| `--max-reflections N` | 10000 | When to give up on a pixel, and leave it ivory. |

## The report

Standard output lists the adjusted circles, and then anything that's wrong, by pair:

    unmet contact: a and b are 0.25 apart
    overlap: p and q are 4 too close

In the diagram, pinned circles are gray, contacts are dots, unmet contacts are red dashes and
overlapping circles are outlined in red.

The exit code is 0 if the print was made, even with unmet contacts. It's 1 if an overlap stopped the
print, 2 for a mistake in the layout or the options, and 3 if something couldn't be written.

## What's proved

- Adjusting leaves a pinned circle's center and size exactly as they were.
- The list of unmet contacts holds just the requested pairs that don't touch within the tolerance.
- A print is saved only of the adjusted circles, and only if no two overlap beyond the tolerance.
  That's checked on every run, and it's proved that the check covers every pair and can't be skipped.
- No point is reflected through the same circle twice in a row.
- A point is reflected only through a circle that contains it, and goes on until no other circle
  does or it reaches the limit.

## What's only tested

- The formulas for touching, overlapping, containing and reflecting, which the proofs take as given.
- That contacts get met. The search starts from your sketch, so it can miss an arrangement that's
  far from it, and then lists the contacts that it gave up.
- Reading the layout, writing the report with its list of overlaps, and drawing both pictures.
- That neither picture overwrites the layout or the other picture, which is checked on every run.
