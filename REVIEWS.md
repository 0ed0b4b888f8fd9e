# Reviews

## 2027-01-09, at 89f519d
Two bugs. Both turn frames of a valid shot red, with exit code 1. I saw no crash, no lost data, and
no foam that was wrongly called settled.

### What I tried
- 2,500 random shots and loops in nine kinds of outline, read back by a separate checker: areas,
  pins, angles, curvature, labels, the lines, held frames, a loop's last frame and the exit code.
- About 6,000 more, in round, stepped and pixel-traced outlines, and with up to 200 frames.
- Grids, equal centers, scales from 1e-30 to 1e30, tolerances from 1e-14 to 0.99, areas at the edge
  of tolerance, 10,000 corners, 20,000 bubbles and 9,999 frames.
- Bad keys, markup and odd characters in names, files cut short or doubled, links, redirects, a
  full disk, and a shot played over an earlier one.

### Bug 1: a wall's end sticks in a square corner beside a step, and the shot freezes
```json
{"outline": [[0,0],[300,0],[300,200],[150,200],[150,180],[0,180]], "frames": 100, "bubbles": [
  {"name": "a", "area": 28000, "center": [75,90], "keys": [{"frame": 100, "area": 25000}]},
  {"name": "b", "area": 29000, "center": [225,100], "keys": [{"frame": 100, "area": 32000}]}]}
```
Run it with `--shot`. One straight wall slides left, and its end reaches the corner at (150, 200).

**Right:** 100 settled frames, and 0. NOTES.md says "A wall's end that slides into a square corner
snaps around it. That isn't a jam". The same move settles throughout in 6, 12, 24 or 48 frames, and
frame 97's areas settle as a still.

**Seen:** frames 35 to 97 are red, and it exits with 1. The wall stays at x = 150 for all 63, with
"a" at 27,000 where frame 97 asks for 25,091. Then it jumps to x = 139.2 in frame 98.

It also happens in 24 frames, and at a step of one unit. This one is red in frame 20, with a wall's
end 0.017 from the corner at (299, 200):
```json
{"outline": [[0,0],[300,0],[300,199],[299,199],[299,200],[0,200]], "fit_areas": true, "frames": 24,
 "bubbles": [{"name": "a", "area": 1, "center": [180,190], "keys": [{"frame": 24, "area": 0.5}]},
  {"name": "b", "area": 2, "center": [120,90]}, {"name": "c", "area": 4, "center": [140,170]}]}
```

### Bug 2: a slow swell flickers red if the areas' total is near the edge of tolerance
```json
{"outline": [[0,0],[300,0],[300,100],[0,100]], "frames": 100, "bubbles": [
  {"name": "a", "area": 15000, "center": [75,50], "keys": [{"frame": 100, "area": 15100}]},
  {"name": "b", "area": 14971, "center": [225,50], "keys": [{"frame": 100, "area": 14871}]}]}
```
Run it with `--shot`. The areas are 0.097% short of the outline's, so every frame is accepted.

**Right:** 100 settled frames, and 0. Nothing jams, since there's one straight wall with room to
slide, and frame 2's areas settle as a still. NOTES.md lets a slow swell go in steps, but doesn't
say that a step may leave a frame unsettled.

**Seen:** every even frame is red, 50 in all, and it exits with 1. Frame 2 says `the area of "b"
isn't within tolerance`: it's 14,985.5, for 14,970.0.

An artist also meets this by swelling one bubble within a loose tolerance. In the same box, take
three bubbles of 10,000 in a row, `"tolerance": 0.05`, and key the middle one to 11,500 at frame 24
of 24. That frame is red. A still fails only on the very edge: ten bubbles of 2,400 in a row, with
`"tolerance": 0.25`, are accepted and then exit with 1.

### For the owner to decide
The notes name each of these, but they could hurt a user.
- **A loop that exits with 0 can jump at the cut, even with many bubbles.** README.md saw that in
  none of 360 loops with 8 or more. With one to three bubbles keyed from half to fourfold, I saw
  jumps of over a fifth of a bubble's width in 3 of 204 closed loops of 8 or 12 in a box, and in 16
  of 76 of 30 in a round dish. Nothing warns of it. Here "b1" moves 3 units into frame 23, and 81
  into frame 24:
  ```json
  {"outline": [[0,0],[300,0],[300,200],[0,200]], "fit_areas": true, "frames": 24, "loop": true,
   "bubbles": [{"name": "b0", "area": 4, "center": [252,72], "keys": [{"frame": 12, "area": 2}]},
    {"name": "b1", "area": 2, "center": [204,151], "keys": [{"frame": 12, "area": 4}]},
    {"name": "b2", "area": 3, "center": [26,63], "keys": [{"frame": 12, "area": 9}]}]}
  ```
- **Many loops don't close,** though the ticket says that the last frame is frame 1. With those
  keys, 328 of 900 loops of 8 to 30 bubbles exited with 1.
- **Shots jam more often than the accepted 1 in 100 if the outline has notches.** With one bubble
  keyed and no pins, a frame was red in 20 of 268 shots in a T, and in 15 of 327 in bug 1's outline.
  So it was in 11 of 24 loops of three bubbles in a circle traced from pixels. Some are bug 1.
- **A shorter shot leaves an earlier one's last frames in the folder.** After 8 frames and then 4,
  `0005.svg` to `0008.svg` are still there, with no warning. An editor who loads the folder and
  drops the last frame gets the wrong loop.
- **A pin that can't be held is slow to fail.** One in a corner, among 3,000 bubbles, took 3 minutes
  on a busy machine. Also, 20,000 bubbles took 127 s on an idle one, for README.md's "about a
  minute".

### What's called proved
I made these four slips together in a scratch copy, and `stet prove` still passed. README.md now
names each gap.
- `main` passes `Options { ..options, report: none }` to `run`, so it exits with 0 and no report.
- `write` saves its text with the file's name added, so a loop's first and last drawings differ.
- `swap_vanished` swaps edge 0 whether or not it's due.
- `finish_shot` begins its message with "settled" for a shot that wasn't.

## 2027-01-09, second review, at 8f78b0e
Three more bugs, all in shots. The two above are still open, since the code hasn't changed. I saw no
crash and no lost data. I didn't check what's called proved.

### What I tried
- About 35,000 shots: bubbles that pop or grow from almost nothing, symmetric rings and grids, one
  to 100 pins, keys that go out and back, and up to 600 frames. The outlines had sharp notches,
  cusps, curves, slight tapers or far-off coordinates. For the first red frame of many of them, I
  measured whether any wall was really pressing on something.
- In about 6,500 of those, I checked every settled frame's angles and curvature. All were right.
- Stills with areas that differ up to a millionfold, and 3,000 bubbles in 21 kinds of scene, which
  took 12 s at most.
- 385 shots that don't loop, against the program from before loops (5b8948e), and again on one core
  with `"loop": false`. All gave the same bytes.
- Pipes, closed streams, odd folders, a shot that's interrupted or killed, three at once into one
  folder, 9,999 red frames, and names with emoji or right-to-left text.

### Bug 3: a swap that's due on the tip of a notch is never made, and the shot freezes
```json
{"outline": [[0,0],[145,0],[150,100],[155,0],[300,0],[300,200],[0,200]], "fit_areas": true,
 "frames": 24, "bubbles": [
  {"name": "a", "area": 2, "center": [240,80], "keys": [{"frame": 24, "area": 6}]},
  {"name": "b", "area": 2, "center": [70,70]}, {"name": "c", "area": 2, "center": [140,160]}]}
```
Run it with `--shot`. The two walls of "c" close in on the tip at (150, 100).

**Right:** `frame 10: settled; "a" and "b" meet`, and 0. SPEC.md says that bubbles are reconnected
"whenever a wall shrinks to nothing". No wall's middle presses on anything, so it isn't a jam.
There's room, too: frame 10's areas settle as a still, with a junction just off the tip.

**Seen:** frames 10 to 24 are red, with no swap, and it exits with 1. Each says `the wall between
"c" and the outline is still due to be swapped`, and that contact is 3e-14 long. "a" stops at
29,752, where frame 24 asks for 35,700. It failed with each count of frames that I tried, from 2 to
200.

In that outline, 30 of 1,200 random shots of 3 to 5 bubbles had a frame with a swap still due. So
did 3 of 1,200 with a notch four times as wide, and 6 of 800 shots of 3 to 20 bubbles in a heart.

### Bug 4: a pin that moves a little makes frames flicker red, though nothing is wrong with them
```json
{"outline": [[0,0],[300,0],[300,200],[0,200]], "fit_areas": true, "frames": 24, "bubbles": [
  {"name": "hero", "area": 2, "center": [45,100], "pinned": true,
   "keys": [{"frame": 24, "center": [55,100]}]},
  {"name": "b", "area": 1, "center": [255,155]}, {"name": "c", "area": 1, "center": [255,45]},
  {"name": "d", "area": 3, "center": [150,100]}]}
```
Run it with `--shot`. The pin moves 10 units in all, and its bubble is 131 wide.

**Right:** 24 settled frames, and 0. In every frame the areas and the pin are held, no swap is due,
and nothing jams. If the pin stops where frame 10 has it, frame 11 settles, with no junction more
than 0.0001 from where it was. So that foam does come to rest.

**Seen:** frames 10, 12, 14, 16 and 18 are red, each with only `the walls haven't come to rest`, and
it exits with 1. In 100 frames, 20 are red. Unlike bug 2, the areas fill the outline exactly.

With three pins that each move under a bubble's width, among 6 to 25 bubbles in a convex outline, 15
of 251 shots first went red for only that reason, with no jam. Another 22 failed in other ways.

### Bug 5: a shot spends minutes on frames that don't change, once a pin is out of reach
```python
import json
across, down = 15, 10
bubbles = [{"name": f"b{i}_{j}", "area": 400, "center": [20 * i + 10, 20 * j + 10]}
           for j in range(down) for i in range(across)]
bubbles[5 * across + 2].update(pinned=True, keys=[{"frame": 20, "center": [5, 110]}])
w, h = 20 * across, 20 * down
print(json.dumps({"outline": [[0,0],[w,0],[w,h],[0,h]], "frames": 100, "bubbles": bubbles}))
```
Run what it prints with `--shot`. The pin ends too near the edge, so frames 20 to 100 are
rightly red.

**Right:** a few seconds. README.md gives about two for 100 frames of 150 bubbles, and this shot
takes 1.1 s if the pin stops at x = 20. Nothing is asked to change after frame 20.

**Seen:** 84 s on an idle machine, and the last 81 drawings are the same, byte for byte. With `40,
25`, for 1,000 bubbles, I stopped it after 9 minutes, at frame 53. That one takes 12 s if the pin
stops at x = 20.

### For the owner to decide
- **Keying back to frame 1's values doesn't always clear the red.** README.md says that frames stay
  red "until the keys ease the jam". I sent a pin to a random spot in a box of 2 to 10 bubbles, and
  back. In 13 of 120 shots, frame 1 settled, but the foam was still red 24 frames after its return.
- **A sharp notch or a star turns many shots red.** With one bubble keyed and no pins, a frame was
  red in 97 of 800 shots in a box with one thin notch, and in 45 of 790 in a five-pointed star. Most
  are true jams. In a few, a junction presses on the tip, which the notes don't name.
- **A very thin outline loses part of its labels.** With two bubbles in a strip of 1000 by 10, the
  line of neighbors lies below the drawing's `viewBox`. It's still in each bubble's `title`.
