# Reviews

## 2027-01-09, at 89f519d
Two bugs. Both turn frames of a valid shot red, with exit code 1. I saw no crash, no lost data, and
no foam that was wrongly called settled.

### What I tried
- 2,500 random shots and loops in nine kinds of outline, read back by a separate checker: areas,
  pins, angles, curvature, labels, the lines, held frames, a loop's last frame and the exit code.
- About 6,000 more, in round, stepped and pixel-traced outlines, and with up to 200 frames.
- Grids, equal centers, scales from 1e-30 to 1e30, tolerances from 1e-14 to 0.99, areas at the edge
  of tolerance, 10,000 corners, 20,000 bubbles and 9,999 frames.
- Bad keys, markup and odd characters in names, files cut short or doubled, links, redirects, a
  full disk, and a shot played over an earlier one.

### Bug 1: a wall's end sticks in a square corner beside a step, and the shot freezes
```json
{"outline": [[0,0],[300,0],[300,200],[150,200],[150,180],[0,180]], "frames": 100, "bubbles": [
  {"name": "a", "area": 28000, "center": [75,90], "keys": [{"frame": 100, "area": 25000}]},
  {"name": "b", "area": 29000, "center": [225,100], "keys": [{"frame": 100, "area": 32000}]}]}
```
Run it with `--shot`. One straight wall slides left, and its end reaches the corner at (150, 200).

**Right:** 100 settled frames, and 0. NOTES.md says "A wall's end that slides into a square corner
snaps around it. That isn't a jam". The same move settles throughout in 6, 12, 24 or 48 frames, and
frame 97's areas settle as a still.

**Seen:** frames 35 to 97 are red, and it exits with 1. The wall stays at x = 150 for all 63, with
"a" at 27,000 where frame 97 asks for 25,091. Then it jumps to x = 139.2 in frame 98.

It also happens in 24 frames, and at a step of one unit. This one is red in frame 20, with a wall's
end 0.017 from the corner at (299, 200):
```json
{"outline": [[0,0],[300,0],[300,199],[299,199],[299,200],[0,200]], "fit_areas": true, "frames": 24,
 "bubbles": [{"name": "a", "area": 1, "center": [180,190], "keys": [{"frame": 24, "area": 0.5}]},
  {"name": "b", "area": 2, "center": [120,90]}, {"name": "c", "area": 4, "center": [140,170]}]}
```

### Bug 2: a slow swell flickers red if the areas' total is near the edge of tolerance
```json
{"outline": [[0,0],[300,0],[300,100],[0,100]], "frames": 100, "bubbles": [
  {"name": "a", "area": 15000, "center": [75,50], "keys": [{"frame": 100, "area": 15100}]},
  {"name": "b", "area": 14971, "center": [225,50], "keys": [{"frame": 100, "area": 14871}]}]}
```
Run it with `--shot`. The areas are 0.097% short of the outline's, so every frame is accepted.

**Right:** 100 settled frames, and 0. Nothing jams, since there's one straight wall with room to
slide, and frame 2's areas settle as a still. NOTES.md lets a slow swell go in steps, but doesn't
say that a step may leave a frame unsettled.

**Seen:** every even frame is red, 50 in all, and it exits with 1. Frame 2 says `the area of "b"
isn't within tolerance`: it's 14,985.5, for 14,970.0.

An artist also meets this by swelling one bubble within a loose tolerance. In the same box, take
three bubbles of 10,000 in a row, `"tolerance": 0.05`, and key the middle one to 11,500 at frame 24
of 24. That frame is red. A still fails only on the very edge: ten bubbles of 2,400 in a row, with
`"tolerance": 0.25`, are accepted and then exit with 1.

### For the owner to decide
The notes name each of these, but they could hurt a user.
- **A loop that exits with 0 can jump at the cut, even with many bubbles.** README.md saw that in
  none of 360 loops with 8 or more. With one to three bubbles keyed from half to fourfold, I saw
  jumps of over a fifth of a bubble's width in 3 of 204 closed loops of 8 or 12 in a box, and in 16
  of 76 of 30 in a round dish. Nothing warns of it. Here "b1" moves 3 units into frame 23, and 81
  into frame 24:
  ```json
  {"outline": [[0,0],[300,0],[300,200],[0,200]], "fit_areas": true, "frames": 24, "loop": true,
   "bubbles": [{"name": "b0", "area": 4, "center": [252,72], "keys": [{"frame": 12, "area": 2}]},
    {"name": "b1", "area": 2, "center": [204,151], "keys": [{"frame": 12, "area": 4}]},
    {"name": "b2", "area": 3, "center": [26,63], "keys": [{"frame": 12, "area": 9}]}]}
  ```
- **Many loops don't close,** though the ticket says that the last frame is frame 1. With those
  keys, 328 of 900 loops of 8 to 30 bubbles exited with 1.
- **Shots jam more often than the accepted 1 in 100 if the outline has notches.** With one bubble
  keyed and no pins, a frame was red in 20 of 268 shots in a T, and in 15 of 327 in bug 1's outline.
  So it was in 11 of 24 loops of three bubbles in a circle traced from pixels. Some are bug 1.
- **A shorter shot leaves an earlier one's last frames in the folder.** After 8 frames and then 4,
  `0005.svg` to `0008.svg` are still there, with no warning. An editor who loads the folder and
  drops the last frame gets the wrong loop.
- **A pin that can't be held is slow to fail.** One in a corner, among 3,000 bubbles, took 3 minutes
  on a busy machine. Also, 20,000 bubbles took 127 s on an idle one, for README.md's "about a
  minute".

### What's called proved
I made these four slips together in a scratch copy, and `stet prove` still passed. README.md now
names each gap.
- `main` passes `Options { ..options, report: none }` to `run`, so it exits with 0 and no report.
- `write` saves its text with the file's name added, so a loop's first and last drawings differ.
- `swap_vanished` swaps edge 0 whether or not it's due.
- `finish_shot` begins its message with "settled" for a shot that wasn't.
