# foam

Settles a flat sheet of soap bubbles inside an outline. It shortens the walls while it holds each
bubble's area, swaps neighbors when a wall shrinks to nothing, and keeps pinned bubbles in place. It
draws the curved walls as SVG, with each bubble's name, pressure and neighbors. It can also play a
shot, in which one foam follows the artist's keys from frame to frame, and may loop.

    stet build -o tmp/foam
    tmp/foam examples/suds.json --out tmp/suds.svg --report tmp/suds.json

A few hundred bubbles take a fraction of a second, 3,000 a few seconds, and 20,000 about a minute.

## The scene

```json
{
  "outline": [[0, 0], [300, 0], [300, 200], [0, 200]],
  "fit_areas": true,
  "bubbles": [
    {"name": "hero", "area": 2, "center": [150, 90], "pinned": true},
    {"name": "left", "area": 4, "center": [50, 100]},
    {"name": "right", "area": 4, "center": [250, 100]},
    {"name": "above", "area": 1, "center": [150, 20]},
    {"name": "below", "area": 2, "center": [150, 170]}
  ]
}
```

| Field | Meaning |
|-|-|
| `outline` | The corners of any polygon that doesn't cross itself. As in SVG, y points down. |
| `name` | Each bubble's own name. |
| `area` | The foam fills the outline, so the areas have to add up to its area. |
| `center` | Roughly where the bubble starts, inside the outline. |
| `pinned` | Optional. Holds the bubble's center of area on `center`, to within 1% of its width. |
| `fit_areas` | Optional. Scales all the areas to fill the outline, so only their proportions matter. |
| `tolerance` | Optional. How far an area may be off, as a fraction of it. It's 0.001 by default. |
| `frames` | Optional. How many frames the shot has, from 1 to 9999. |
| `keys` | Optional, if there are `frames`. A bubble's area or center in later frames. |
| `loop` | Optional, if there are `frames`. If it's true, the shot goes back to its first frame. |

## The results

The drawing goes to `--out`, or else to standard output. It uses the scene's coordinates, and has the
layers `bubbles`, `walls`, `outline` and `labels`. The scene's first bubble is the path `bubble-0`,
and so on. Higher pressures are pinker.

`--report` saves the numbers as JSON: each bubble's area, center, pressure and neighbors, and each
wall's ends and `bulge`. A wall is a circular arc, and its bulge is the angle in radians between it
and its chord, positive when it curves out of the first bubble in `between`.

| Exit code | Meaning |
|-|-|
| 0 | The foam settled, and any loop that was played closed. |
| 1 | It didn't, and standard error says why. The closest foam found, if any, is drawn in red. Or a loop didn't close. |
| 2 | The scene or the command line is wrong. |
| 3 | A result couldn't be written. |

If a foam jams or a pin can't be held, the command starts again from a shaken layout, up to
`--attempts` times (20 by default). A pin holds best, and bends its bubble least, where there's room
for that bubble and its neighbors.

## A shot

Give the scene `"frames": 24`, and give any bubble keys, with rising frames from 2 to 24:

```json
{"name": "hero", "area": 2, "center": [150, 90], "pinned": true,
 "keys": [{"frame": 12, "area": 3}, {"frame": 24, "center": [170, 100]}]}
```

A bubble's own area and center are frame 1's. Each changes linearly between the frames that give it,
and holds after the last. Only a pinned bubble's keys may give a center. `fit_areas` scales each
frame's areas, and every frame has to be a valid scene.

    tmp/foam scene.json --shot tmp/shot

This saves each frame's drawing and report in the folder, as `0001.svg`, `0001.json` and so on, and
leaves other files alone. It can't go with `--out` or `--report`. Without `--shot`, every frame is
checked but only the first is settled.

Frame 1 is that same foam, and `--attempts` applies to it alone. Each later frame goes on from the
one before, and its report's `swaps` counts those since then. A pressure has one color throughout.
Standard output has a line for each frame, with the neighbors that changed:

    frame 3: settled
    frame 4: settled; "a" and "b" part; "c" and "d" meet
    frame 5: not settled

A frame that doesn't settle is drawn in red, standard error says why, and the shot goes on from it.
The exit code is 0 if every frame settled, 1 if any didn't or a loop didn't close, and 3 as soon as
a result can't be written. 100 frames of 150 bubbles take about two seconds, and of 3,000 over a
minute.

## A loop

With `"loop": true`, each bubble's area and center go linearly back to frame 1's, from the last
frame that gave them. They arrive at the last frame, where no bubble may have a key of its own.

The last frame is then frame 1 again. Its drawing is the same, byte for byte, and so is its report,
but for `swaps`. Drop it, and cut back to the start.

That needs the foam to come back, in the last frame or the one before:
- **joined as it began,** with the same neighbors and contacts with the outline around each bubble
- **and in place,** with each bubble's center of area at most a tenth of its frame 1 width from
  where frame 1 has it. A width is the square root of an area.

If it doesn't, no swap or jump is made up to hide that. The last frame shows the foam as it arrived,
standard error says that the loop doesn't close, and the exit code is 1. If the foam is only out of
place, the message names the bubble that's the most widths away:

    foam: the loop doesn't close, since in frame 24 "stray" is 0.14 widths from its place in frame 1

Otherwise, look in the frames' lines for a pair that parts and never meets again, or the reverse.
Either way, ease the keys that lead to it.

## Limits

- **There's no open air.** The foam fills the outline, so a cluster can't float inside it.
- **Only a pin keeps a bubble in place,** and it holds just the center of area, not the shape.
- **The walls are the shortest that sliding and swapping can reach,** as with real suds. Another
  arrangement may have shorter ones.
- **A pin bends the junctions beside it,** and the foam still counts as settled. With one pin among
  6 to 15 bubbles, the worst is typically 10 degrees off 120, and can be 60. Several pins can make
  that 100.
- **A pin that "couldn't be held" may still be possible.** Pinning a fifth of a settled foam's
  bubbles just where they are fails in about 2% of scenes, mostly where areas differ widely or the
  outline winds.
- **An unpinned bubble may start across a gap in the outline** from its center, since the first
  guess measures in straight lines. In a comb, 1 scene in 20 has such a bubble.
- **A foam jams if a wall's middle presses on the outline or on another wall,** since no bubble is
  ever split. In a C or a spiral, 1 or 2% of scenes with two or three bubbles jam on every attempt.
- **A shot gets no fresh start after a jam,** so its frames stay red until the keys ease the jam. In
  240 random boxes of 150 bubbles, a pinned one that swelled fourfold never jammed. One that crossed
  half the box jammed in 2, both where areas differed fourfold or more, and among 8 to 40 bubbles
  12 such shots had an unsettled frame. Typically a small bubble is dragged deep into a large one,
  until it meets the far wall.
- **Notches make shots jam more often.** With one of a few bubbles keyed up to fourfold, about 1
  shot in 10 had a red frame in a star or beside a thin notch, and 1 in 200 beside a step. In under
  1 in 1,000 beside a thin notch, three walls crowd its tip and leave no room for a swap that's due.
- **Areas whose total is exactly on the edge of tolerance may not settle,** since any rounding then
  puts one of them outside it.
- **A loop that changes much often doesn't close,** since going back needn't undo a swap or a slide.
  This is how many of 150 random loops of 24 frames closed, when one bubble swelled and shrank back:

  | Scene | By a tenth | Twofold | Sixfold |
  |-|-|-|-|
  | 2 to 4 bubbles in a box | 150 | 146 | 116 |
  | 8 to 150 in a box | 147 | 114 | 28 |
  | 8 to 40 in a round dish | 150 | 91 | 23 |

  With 8 to 150 in a box, 91 closed if one was pinned and moved half a typical bubble's width. Out
  of place was the only fault in 72 of the table's 450 loops in a dish, and 10 of its 900 in a box.
- **A loop that closes may still jump a little into its last frame,** since a bubble counts as in
  place up to a tenth of its width away. Only its center is measured, and not its shape.

## What's proved, and what isn't

`stet prove --list-claims` lists the claims. They cover the runs that finish, so they don't rule out
a crash.

**Proved**
- **No bubble is lost, created or mixed up.** The scene has the file's bubbles in order, with names
  that differ. The solver ends with as many, in the same outline, and never builds its network of
  walls anew during an attempt. The drawing and the report give each name its own bubble's shape and
  pressure, and list as its neighbors just the bubbles that it shares a wall with.
- **Three walls meet at each interior junction,** and one wall ends at each junction on the outline.
  Every wall of the foam is drawn and reported once, and ends exactly on its two junctions.
- **A swap changes only what it should.** The swapped edge then separates the two regions that were
  at its ends, and every other edge keeps its own two. Only that edge, its junctions and the edges
  that end on them move. A swap that's refused changes nothing.
- **An edge counts as due to be swapped just when NOTES.md says so.** src/due.stet states the 1%
  limit and both exceptions apart from the solver's code, and the two are proved to agree. It isn't
  proved that the solver swaps only those edges.
- **Everything gives the same verdict.** The drawing's title and color and the report's `settled`
  all follow it.
- **Without `--shot`, the scene is settled once,** and that one foam is drawn and reported. Once the
  results are written, the closing message gives its verdict, and the exit code is 0 if it was
  judged settled and 1 if not. A run that fails before then never exits with 0.
- **A shot is one foam.** Only frame 1 starts afresh. Each later one is relaxed from the frame that
  was just written, and no network of walls is built anew, so neighbors change only by swaps. The
  pairs that go into a frame's line are just those that parted or met, each once and in order.
- **A loop that exits with 0 has the very same drawing first and last.** Frame 1's foam is reused
  only for a loop's last frame, and only if the foam has come back, there or in the frame before.
  Each bubble then has frame 1's neighbors, and its center is within a tenth of its width of
  frame 1's.
- **Each frame is judged by its own scene,** which has the same outline, names and pinned bubbles.
  A frame that closes a loop has frame 1's scene and verdict. All that's said here of a foam, its
  drawing and its report holds for every frame.
- **A shot exits with 0 only if every frame was judged settled,** and its drawing, report and line
  were written. It has as many frames as the file says, written in order with one palette.

**Checked on every run,** with a proof that the check can't be skipped
- A foam is judged settled only if every area is within tolerance, every pinned bubble is on its
  pin, no edge is due to be swapped, and the solver says that this same foam came to rest.
- Before two or more bubbles are drawn, each has to be in one piece, with a border that doesn't
  cross itself, and the borders have to go around the outline once. Otherwise the command crashes.

**Where the proofs stop.** These are only tested.
- The formulas that the claims share with the code: an arc's length, heading, area and center, where
  two arcs cross, distances and paths along the outline, which corners jut in, and the areas that
  the solver aims for, which give the bubbles' widths.
- Making an outline from the file's corners, which drops repeats and refuses a crossing.
- Reading keys and refusing bad ones, the areas and centers between keys and on a loop's way back,
  and that a bad frame is refused before anything is written.
- That a loop does close when its foam has come back, and that its last report is then its first,
  but for `swaps`. Also that it stays open if just the order of the neighbors or the contacts with
  the outline differ, and which bubble is named when it's out of place.
- That no result overwrites the scene or another result. It's proved only that the check for this
  runs before anything is written.
- That passing the check on borders means that no bubble overlaps another or leaves the outline. It
  solves for where arcs cross, so it's exact but for rounding.
- That a junction which counts as being on the outline lies on it.
- That a run without `--shot` uses the options that you gave, such as `--out` and `--report`.
- Turning the results into text, and saving that text unchanged. The proofs reach the values that go
  into the SVG and the JSON. The tests read those files back, and see that each label is on its own
  bubble.
- A shot's file names and colors, and the words of its lines and its closing message, including
  whether they say "settled".
- That a frame which asks for the same as a settled one just before it has exactly its drawing,
  unless it closes a loop.
- Scaling the areas by `fit_areas`, the report's `wall_length` and `swaps`, and the reasons that are
  given when a foam doesn't settle.
- That the solver finds each bubble's pressure, and starts it near its own center. In an outline
  with gaps it may not start there (see Limits).
- That foams and shots do settle, that a swap which is due finds room, that a wall's end snaps
  around corners, and that a foam on a saddle isn't at rest. A still seldom swaps, so the tests also
  keep one foam moving through over 200 swaps, and hold most scenes to their first attempt.
- That away from pins, walls meet at 120 degrees and curve by the difference in pressure.
