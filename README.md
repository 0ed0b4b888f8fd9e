# foam

Settles a flat sheet of soap bubbles inside an outline. It shortens the walls while it holds each
bubble's area, swaps neighbors when a wall shrinks to nothing, and keeps pinned bubbles in place. It
draws the curved walls as SVG, with each bubble's name, pressure and neighbors.

    stet build -o tmp/foam
    tmp/foam examples/suds.json --out tmp/suds.svg --report tmp/suds.json

A few hundred bubbles take a fraction of a second, 3,000 a few seconds, and 20,000 about a minute.

## The scene

```json
{
  "outline": [[0, 0], [300, 0], [300, 200], [0, 200]],
  "fit_areas": true,
  "bubbles": [
    {"name": "hero", "area": 2, "center": [150, 90], "pinned": true},
    {"name": "left", "area": 4, "center": [50, 100]},
    {"name": "right", "area": 4, "center": [250, 100]},
    {"name": "above", "area": 1, "center": [150, 20]},
    {"name": "below", "area": 2, "center": [150, 170]}
  ]
}
```

| Field | Meaning |
|-|-|
| `outline` | The corners of any polygon that doesn't cross itself. As in SVG, y points down. |
| `name` | Each bubble's own name. |
| `area` | The foam fills the outline, so the areas have to add up to its area. |
| `center` | Roughly where the bubble starts, inside the outline. |
| `pinned` | Optional. Holds the bubble's center of area on `center`, to within 1% of its width. |
| `fit_areas` | Optional. Scales all the areas to fill the outline, so only their proportions matter. |
| `tolerance` | Optional. How far an area may be off, as a fraction of it. It's 0.001 by default. |

## The results

The drawing goes to `--out`, or else to standard output. It uses the scene's coordinates, and has the
layers `bubbles`, `walls`, `outline` and `labels`. The scene's first bubble is the path `bubble-0`,
and so on. Higher pressures are pinker.

`--report` saves the numbers as JSON: each bubble's area, center, pressure and neighbors, and each
wall's ends and `bulge`. A wall is a circular arc, and its bulge is the angle in radians between it
and its chord, positive when it curves out of the first bubble in `between`.

| Exit code | Meaning |
|-|-|
| 0 | The foam settled. |
| 1 | It didn't, and standard error says why. The closest foam found, if any, is drawn in red. |
| 2 | The scene or the command line is wrong. |
| 3 | A result couldn't be written. |

If a foam jams or a pin can't be held, the command starts again from a shaken layout, up to
`--attempts` times (20 by default). A pin holds best, and bends its bubble least, where there's room
for that bubble and its neighbors.

## What's proved, and what isn't

**Proved**
- A swap never loses or creates a bubble. Every bubble still has a border, and only the swapped wall
  changes which bubbles it separates.
- Exactly three edges meet at every junction, before and after any swap. On the outline, two of the
  three are the outline itself.
- A result has one shape for each bubble, and the report lists the scene's names in order.

**Checked on every run,** with a proof that no foam is judged settled without passing
- Every area is within tolerance, every pinned bubble is on its pin, and no wall is due to be
  swapped. The formulas that measure these are only tested.

**Checked on every run**
- Each bubble is in one piece, and none overlaps another or leaves the outline. This solves for
  where the arcs cross, so it's exact but for rounding.

**Only tested**
- That foams do settle, and that away from pins their walls meet at 120 degrees and curve by the
  difference in pressure.
- That the drawing, the report's numbers and the exit code match the foam that was judged.
