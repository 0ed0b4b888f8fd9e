# Notes

## Rules that must always hold
1. Every bubble keeps its identity. None is lost, created or split, by a swap or otherwise.
2. Exactly three walls meet at each interior junction.
3. The foam is called settled only when it's at rest, every area is within tolerance and no wall is
   still due to be swapped.
4. In a settled foam, each pinned bubble is where the artist put it.
5. A settled foam looks like soap: away from pins, walls meet at 120 degrees, and each one curves
   by the difference between the pressures on its two sides.
6. Bubbles never overlap or leave the outline, even in a foam that didn't settle.
7. A shot is one foam. Between frames, neighbors change only by swaps, and the lines on standard
   output list just those changes.
8. Every frame keeps all the rules for a single foam, judged by its own areas and pins.
9. A shot exits with 0 only if every frame settled and was written.
10. A loop that exits with 0 ends on exactly its first drawing, and its foam came back joined as it
    began and in place.

## Other rules that a user would notice
These are the ones that neither SPEC.md nor README.md gives.

### Reading a scene
- An unknown field is refused, and so is a name that's blank or has a control character. In a scene
  with no `frames`, `keys` is refused even if it's empty, and `loop` even if it's false.
- Two corners in a row count as one if they're within a trillionth of the outline's size, so an
  outline may end where it began, give or take rounding.
- Keys are checked before frames, with or without `--shot`. A key's area or center is judged by the
  frames that it leads to, so the frame that's named may come before the key's own. A value of the
  wrong form, or a bubble's own area that isn't above 0, is named by its place in the file instead.

### Walls and pins
- A foam is at rest when the forces balance to a millionth of a wall's tension, and it isn't poised
  on a saddle.
- Walls have a tension of 1, so a difference in pressure is the curvature of the wall between. The
  lowest pressure is called 0, and a pinned bubble's is the one at its pin.
- A pin pulls with at most six walls' tension. Past that it gives way, and the foam isn't settled.
- A wall meets the outline at a right angle, unless it's caught on a corner that juts in. A pinned
  bubble's walls are still arcs, so they may miss that angle, and 120 degrees, by any amount.
- A wall, or a bubble's contact with the outline, is due to be swapped when it's shorter than 1% of
  the width of the smallest bubble at its sides and ends. None is swapped before it's due. Two
  things that short are not due:
  - A wall that runs from outline to outline.
  - The contact between two walls that spread by about 113 degrees or more from the tip of a notch.
    They count as caught, so they may stop just short of the tip. The angle is a little under 120,
    so that such a pair isn't joined and parted forever.
- A wall never bends around a corner. If its middle presses on one, that's a jam, and the attempt or
  the frame isn't settled. A jam in about 1 ordinary shot in 100 is acceptable.

### Settling
- The same scene always gives the same foam, but two that differ a little may end with different
  neighbors.
- Centers that are far from any even arrangement are spread out before relaxing starts. The count
  of swaps doesn't include the neighbors that this changes.
- An attempt or a frame is given up after 40 steps that get nowhere, or 2,000 in all. Forces that
  come ten times nearer to balance count as getting somewhere.
- If no attempt settles, the closest is the one with the fewest wrong areas, then one that's at
  rest, then the one with the fewest faults, and then the earliest. The size of a fault doesn't
  count.

### Later frames
- A foam at rest doesn't move until some area is a tenth of the tolerance from its share of the
  outline, or is out of tolerance. So with a loose tolerance a slow swell goes in steps. A foam
  that didn't settle goes on relaxing, even if the next frame asks for the same.
- If a frame doesn't settle in one leap from a foam that was at rest, it's approached in stages, down
  to 1/128 of the way. If that fails too, the leap is what's drawn, and only its swaps count.
- A wall's end that slides into a square corner snaps around it, and past a step that the wall then
  lies along. It snaps from within 1% of the wall's chord from the corner, and any further is a jam.
  If the wall jams on its way to rest, the frame is red and shows the wall before its snap.
- No line lists a snap, or a bubble that meets or leaves the outline. Nor does one list two swaps
  that undo each other, though `swaps` counts both.

### Loops
- A loop of one frame is just that frame.
- A foam is joined as it began only if each bubble's neighbors and contacts come in the same order
  around it, so a mirror image doesn't count.
- A bubble's frame 1 width comes from the area that frame 1 draws.
- If the foam has come back in the last frame, that frame's `swaps` counts those that it took to get
  there. If it had come back only in the frame before, `swaps` is 0.
- The last frame of a loop that doesn't close is judged and listed like any other, so it may well be
  settled. Of the bubbles within a millionth of a width of the farthest from its place, the message
  names the earliest in the scene, and gives its distance to two decimals.
- Without `--shot`, nothing says whether a loop would close.

### Results
- Neighbors are listed in the scene's order.
- A label is at its bubble's center of area, unless that's outside the bubble or within a tenth of
  its width from the border. Then it moves to where there's more room.
- Frame 1 sets a shot's scale of colors, so its drawing is the one that the scene gives without
  `--shot`. Higher pressures in later frames go on to a deeper pink.
- A frame's line is printed once both its files are written.
- If the reader of the drawing or the lines goes away, as `| head` does, the command ends there,
  quietly, with 141.
- The scene and all the results, including a shot's lines, have to be different files, whether
  they're named or redirected. Otherwise the command is refused, and no file that was there is
  changed. A shot is refused before anything is written, and also if a result's name is a link to a
  file that isn't there yet.
- A shot writes nothing outside its folder. A result whose name is any other link can't be
  written, so the shot stops there with 3. That includes a link out of the folder to a redirected
  stream's file, which the command can't see to be one.
