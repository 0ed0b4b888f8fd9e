# foam

This command draws flat soap suds for animation. You give it an outline, and an area and a rough
center for each bubble. It settles the foam as real suds would, by shortening the walls while it
holds each bubble's area, and by swapping neighbors when a wall shrinks to nothing. You can pin a
bubble to keep it where you want it. The result is an SVG drawing of the curved walls, with each
bubble's name, pressure and neighbors.

It can draw a single **still**, a **shot** in which one foam follows your keys from frame to frame,
or a **loop**, which is a shot that ends where it began. Build it, and try one of each:

    stet build -o tmp/foam
    tmp/foam examples/suds.json --out tmp/suds.svg --report tmp/suds.json
    tmp/foam examples/shot.json --shot tmp/shot
    tmp/foam examples/loop.json --shot tmp/loop

Then open tmp/suds.svg in a browser. The frames are in tmp/shot and tmp/loop.

The rest of this page describes the scene and those three jobs, and then gives the program's
[limits](#limits) and [what's proved](#whats-proved-and-whats-only-tested). NOTES.md has the finer
rules.

## The scene

A scene is a JSON file like this one:

```json
{
  "outline": [[0, 0], [300, 0], [300, 200], [0, 200]],
  "fit_areas": true,
  "bubbles": [
    {"name": "hero", "area": 2, "center": [150, 90], "pinned": true},
    {"name": "left", "area": 4, "center": [50, 100]},
    {"name": "right", "area": 4, "center": [250, 100]},
    {"name": "above", "area": 1, "center": [150, 20]},
    {"name": "below", "area": 2, "center": [150, 170]}
  ]
}
```

| Field | Meaning |
|-|-|
| `outline` | The corners of any polygon that doesn't cross itself. As in SVG, y points down. |
| `name` | Each bubble's own name. |
| `area` | The foam fills the outline, so the areas have to add up to its area. |
| `center` | Roughly where the bubble starts, inside the outline. |
| `pinned` | Optional. Holds the bubble's center of area on `center`, to within 1% of its width. |
| `fit_areas` | Optional. Scales all the areas to fill the outline, so only their proportions matter. |
| `tolerance` | Optional. How far an area may be off, as a fraction of it. It's 0.001 by default. |
| `frames` | Optional. How many frames the shot has, from 1 to 9999. |
| `keys` | Optional, if there are `frames`. A bubble's area or center in later frames. |
| `loop` | Optional, if there are `frames`. If it's true, the shot goes back to its first frame. |

A bubble's *width* is the square root of its area, and its *neighbors* are the bubbles that it shares
a wall with.

## A still

    $ tmp/foam examples/suds.json --out tmp/suds.svg --report tmp/suds.json
    foam: settled 17 bubbles after 0 swaps

The drawing goes to `--out`, or else to standard output. It uses the scene's coordinates, and has the
layers `bubbles`, `walls`, `outline` and `labels`. The scene's first bubble is the path `bubble-0`,
and so on. Higher pressures are pinker.

`--report` saves the numbers as JSON: each bubble's area, center, pressure and neighbors, and each
wall's ends and `bulge`. A wall is a circular arc, and its bulge is the angle in radians between it
and its chord, positive when it curves out of the first bubble in `between`.

A foam *jams* if a wall's middle presses on the outline or on another wall, since no bubble is ever
split. If it jams or a pin can't be held, the command starts again from a shaken layout, up to
`--attempts` times (20 by default). A pin holds best, and bends its bubble least, where there's room
for that bubble and its neighbors.

| Exit code | Meaning |
|-|-|
| 0 | The foam settled, and any loop that was played closed. |
| 1 | It didn't settle, or a loop didn't close, and standard error says why. If it didn't settle, the closest foam found, if any, is drawn in red. |
| 2 | The scene or the command line is wrong. |
| 3 | A result couldn't be written. |

## A shot

To make a shot, give the scene a number of `frames`, and give any bubble `keys`, whose frames rise
from 2 to that number. examples/shot.json has `"frames": 6`, and swells this bubble until it pushes
the other two apart:

```json
{"name": "c", "area": 6, "center": [100, 130], "keys": [{"frame": 6, "area": 60}]}
```

A bubble's own area and center are frame 1's. Each changes linearly between the frames that give it,
and holds after the last. Only a pinned bubble's keys may give a center. `fit_areas` scales each
frame's areas, and every frame has to be a valid scene.

    $ tmp/foam examples/shot.json --shot tmp/shot
    frame 1: settled
    frame 2: settled
    frame 3: settled
    frame 4: settled
    frame 5: settled; "a" and "b" part
    frame 6: settled
    foam: settled 6 frames

Standard output has a line for each frame, which says whether it's `settled` or `not settled`, and
lists the neighbors that `part` or `meet`. Each frame's drawing and report are saved in the folder,
as `0001.svg`, `0001.json` and so on, and other files are left alone. `--shot` can't go with `--out`
or `--report`. Without `--shot`, every frame is checked but only the first is settled.

Frame 1 is that same still, and `--attempts` applies to it alone. Each later frame goes on from the
one before, and its report's `swaps` counts those since then. A frame that asks for the same as a
settled one just before it has exactly its drawing, unless it closes a loop. A pressure has one color
throughout.

A frame that doesn't settle is drawn in red, standard error says why, and the shot goes on from it.
The exit code is 0 if every frame settled, 1 if any didn't or a loop didn't close, and 3 as soon as
a result can't be written.

## A loop

With `"loop": true`, each bubble's area and center go linearly back to frame 1's, from the last
frame that gave them. They arrive at the last frame, where no bubble may have a key of its own.
examples/loop.json is a loop of 24 frames, in which this bubble swells, moves and comes back:

```json
{"name": "hero", "area": 2, "center": [150, 90], "pinned": true,
 "keys": [{"frame": 12, "area": 3, "center": [160, 100]}]}
```

    $ tmp/foam examples/loop.json --shot tmp/loop > tmp/loop.txt
    foam: settled 24 frames
    $ cmp tmp/loop/0001.svg tmp/loop/0024.svg

`cmp` prints nothing, because the last frame is frame 1 again. Its drawing is the same, byte for
byte, and so is its report, but for `swaps`. Drop that frame, and cut back to the start.

A loop closes like this only if its foam comes back, in the last frame or the one before:
- It has to be **joined as it began,** with the same neighbors and contacts with the outline around
  each bubble.
- It has to be **in place,** with each bubble's center of area at most a tenth of its frame 1 width
  from where frame 1 has it.

If it doesn't, no swap or jump is made up to hide that. The last frame shows the foam as it arrived,
standard error says that the loop doesn't close, and the exit code is 1. If the foam is only out of
place, the message names the bubble that's the most widths away:

    foam: the loop doesn't close, since in frame 24 "stray" is 0.14 widths from its place in frame 1

Otherwise, look in the frames' lines for a pair that parts and never meets again, or the reverse.
Either way, ease the keys that lead to it.

## Limits

### Any foam
- **There's no open air.** The foam fills the outline, so a cluster can't float inside it.
- **The walls are the shortest that sliding and swapping can reach,** as with real suds. Another
  arrangement may have shorter ones.
- **A winding outline can jam.** In a C or a spiral, 1 or 2% of scenes with two or three bubbles jam
  on every attempt.
- **An unpinned bubble may start across a gap in the outline** from its center, since the first
  guess measures in straight lines. In a comb, 1 scene in 20 has such a bubble.
- **Areas whose total is exactly on the edge of tolerance may not settle,** since any rounding then
  puts one of them outside it.
- **A very thin outline cuts off its labels.** In one of 1000 by 10 with two bubbles, a label's line
  of neighbors falls outside the picture.

### Pins
- **Only a pin keeps a bubble in place,** and it holds just the center of area, not the shape.
- **A pin bends the junctions beside it,** and the foam still counts as settled. With one pin among
  6 to 15 bubbles, the worst is typically 10 degrees off 120, and can be 60. Several pins can make
  that 100.
- **A pin that "couldn't be held" may still be possible.** Pinning a fifth of a settled foam's
  bubbles just where they are fails in about 2% of scenes, mostly where areas differ widely or the
  outline winds.

### Shots
- **A shot gets no fresh start after a jam, so it may stay red.** Keying a pin back doesn't always
  clear it. With a pin sent anywhere among 2 to 10 bubbles and back, 16 of 120 shots ended red.
- **A pin that travels far can jam a shot.** Typically a small bubble is dragged deep into a large
  one, until it meets the far wall. These are the counts for 240 random boxes:

  | The pinned bubble | Among | Shots that went wrong |
  |-|-|-|
  | swells fourfold | 150 bubbles | None jammed. |
  | crosses half the box | 150 bubbles | 2 jammed, both where areas differed fourfold or more. |
  | crosses half the box | 8 to 40 bubbles | 12 had an unsettled frame. |

- **Notches make shots jam more often.** With one of a few bubbles keyed up to fourfold, about 1
  shot in 10 had a red frame in a star or beside a thin notch, and 1 in 200 beside a step. In under
  1 in 1,000 beside a thin notch, three walls crowd its tip and leave no room for a swap that's due.
- **A shorter shot leaves an earlier one's last frames in the folder.** Empty the folder first, or
  use a new one.

### Loops
- **A loop that closes may still jump a little into its last frame,** since a bubble counts as in
  place up to a tenth of its width away. Only its center is measured, and not its shape.
- **A loop that changes much often doesn't close,** since going back needn't undo a swap or a slide.
  This is how many of 150 random loops of 24 frames closed, when one bubble swelled and shrank back:

  | Scene | By a tenth | Twofold | Sixfold |
  |-|-|-|-|
  | 2 to 4 bubbles in a box | 150 | 146 | 116 |
  | 8 to 150 in a box | 147 | 114 | 28 |
  | 8 to 40 in a round dish | 150 | 91 | 23 |

  With 8 to 150 in a box, 91 closed if one was pinned and moved half a typical bubble's width. Out
  of place was the only fault in 72 of the table's 450 loops in a dish, and 10 of its 900 in a box.

### Speed
- **A still** of a few hundred bubbles takes a fraction of a second. One of 3,000 takes a few
  seconds, and one of 20,000 a minute or two.
- **A shot** of 100 frames takes a second or two with 150 bubbles, and over a minute with 3,000.
- **A shot is slow while a pin is out of reach.** It then takes about a minute for 100 frames of 150
  bubbles, against a second.

## What's proved, and what's only tested

The compiler proves the program's claims for every scene. They cover the runs that finish, so they
don't rule out a crash. `stet prove --list-claims` lists them, `stet prove` proves them, and
`stet test --scripts` runs the tests.

### Proved of every foam
These hold for a still, and for each frame of a shot.
- **No bubble is lost, created or mixed up.** The scene has the file's bubbles in order, with names
  that differ. The solver ends with as many, in the same outline, and never builds its network of
  walls anew during an attempt.
- **The results match the foam.** The drawing and the report give each name its own bubble's shape
  and pressure, and list as its neighbors just the bubbles that it shares a wall with. Every wall is
  drawn and reported once, and ends exactly on its two junctions.
- **Three walls meet at each interior junction,** and one wall ends at each junction on the outline.
- **A swap changes only what it should.** The swapped edge then separates the two regions that were
  at its ends, and every other edge keeps its own two. Only that edge, its junctions and the edges
  that end on them move. A swap that's refused changes nothing.
- **An edge counts as due to be swapped just when NOTES.md says so.** src/due.stet states the 1%
  limit and both exceptions apart from the solver's code, and the two are proved to agree. It isn't
  proved that the solver swaps only those edges.
- **Everything gives the same verdict.** The drawing's title and color and the report's `settled`
  all follow it.

### Proved of a still
- **The scene is settled once,** and that one foam is drawn and reported.
- **The exit code follows the verdict.** Once the results are written, the closing message gives the
  verdict, and the exit code is 0 if the foam was judged settled and 1 if not. A run that fails
  before then never exits with 0.

### Proved of a shot or a loop
- **A shot is one foam.** Only frame 1 starts afresh. Each later one is relaxed from the frame that
  was just written, and no network of walls is built anew, so neighbors change only by swaps.
- **The pairs that go into a frame's line are just those that parted or met,** each once and in
  order.
- **Each frame is judged by its own scene,** which has the same outline, names and pinned bubbles.
  A frame that closes a loop has frame 1's scene and verdict.
- **A shot exits with 0 only if every frame was judged settled,** and its drawing, report and line
  were written. It has as many frames as the file says, written in order with one palette.
- **A loop that exits with 0 has the very same drawing first and last.**
- **Frame 1's foam is reused only for a loop's last frame,** and only if the foam has come back,
  there or in the frame before. Each bubble then has frame 1's neighbors, and its center is within a
  tenth of its width of frame 1's.

### Checked on every run
It's proved that these two checks can't be skipped.
- A foam is judged settled only if every area is within tolerance, every pinned bubble is on its
  pin, no edge is due to be swapped, and the solver says that this same foam came to rest.
- Before two or more bubbles are drawn, each has to be in one piece, with a border that doesn't
  cross itself, and the borders have to go around the outline once. Otherwise the command crashes.

### Only tested
The proofs don't cover any of what follows.

**Reading a scene**
- The outline is made from the file's corners, with repeats dropped and a crossing refused.
- `fit_areas` scales the areas to fill the outline.
- Keys are read, and bad ones are refused. The areas and centers are right between keys and on a
  loop's way back, and a bad frame is refused before anything is written.

**Geometry**
- The formulas that the claims share with the code are right. They give an arc's length, heading,
  area and center, where two arcs cross, distances and paths along the outline, which corners jut
  in, and the areas that the solver aims for, which give the bubbles' widths.
- If the borders pass their check, no bubble overlaps another or leaves the outline. The check
  solves for where arcs cross, so it's exact but for rounding.
- A junction that counts as being on the outline lies on it.

**The solver**
- Foams and shots do settle, a swap that's due finds room, a wall's end snaps around corners, and a
  foam on a saddle isn't at rest. A still seldom swaps, so the tests also keep one foam moving
  through over 200 swaps, and hold most scenes to their first attempt.
- The solver finds each bubble's pressure, and starts the bubble near its own center. In an outline
  with gaps it may not start there (see Limits).
- Away from pins, walls meet at 120 degrees and curve by the difference in pressure.

**Shots and loops**
- A frame that asks for the same as a settled one just before it has exactly its drawing, unless it
  closes a loop.
- A loop does close when its foam has come back, and its last report is then its first, but for
  `swaps`.
- A loop stays open if just the order of the neighbors or the contacts with the outline differ. If
  it's out of place, the right bubble is named.

**Writing the results**
- No result overwrites the scene or another result. It's proved only that the check for this runs
  before anything is written.
- A still uses the options that you gave, such as `--out` and `--report`.
- The results are turned into the right text, which is saved unchanged. The proofs reach the values
  that go into the SVG and the JSON. The tests read those files back, and see that each label is on
  its own bubble.
- The report's `wall_length` and `swaps` are right, and so are the reasons that are given when a
  foam doesn't settle.
- A shot's file names and colors are right, and so are the words of its lines and its closing
  message, including whether they say "settled".
