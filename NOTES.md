# Notes

## Open questions about the spec
- **How near a corner must a wall's end be to snap past a step?** A curved wall can press on the
  step's outer corner while its end is still a little way off. Here it snaps from within 1% of the
  wall's chord, and any further is a true jam. So beside a step of 20 units, about 1 slow shot in
  100 is red with a wall's end only 1 to 2 units from the corner. A wider limit would clear those,
  but would hide a larger sliver of bubble in the snap.

## Rules that must always hold
1. Every bubble keeps its identity. None is lost, created or split, by a swap or otherwise.
2. Exactly three walls meet at each interior junction.
3. The foam is called settled only when it's at rest, every area is within tolerance and no wall is
   still due to be swapped.
4. In a settled foam, each pinned bubble is where I put it.
5. A settled foam looks like soap: away from pins, walls meet at 120 degrees, and each one curves
   by the difference between the pressures on its two sides.
6. Bubbles never overlap or leave the outline, even in a foam that didn't settle.
7. A shot is one foam. Between frames, neighbors change only by swaps, and the lines on standard
   output list just those changes.
8. Every frame keeps all the rules for a single foam, judged by its own areas and pins.
9. A shot exits with 0 only if every frame settled and was written.
10. A loop that exits with 0 ends on exactly its first drawing, and its foam came back joined as it
    began and in place.

## Other rules that a user would notice
The owner has settled these seven, and README.md gives their limits.
- The foam fills the outline, and walls end on it. There is no open air.
- A pinned bubble's center of area is held on its center. Other centers only say where a bubble
  starts.
- "Least wall length" is the least that the foam can reach by sliding and swapping.
- There's no limit on how far a pin may bend the junctions beside it.
- A pin is tried from `--attempts` starts, and a run can't start from an earlier report.
- An unpinned bubble may start across a gap in the outline from its center.
- A jam leaves its attempt, or its frame, unsettled. No piece of a bubble is given away, and no wall
  is swapped before it's due. A jam in about 1 ordinary shot in 100 is acceptable.

For any foam:
- A bubble's width is the square root of its area.
- A wall is due to be swapped when it's shorter than 1% of the width of the smallest bubble at its
  sides and ends. So is a bubble's contact with the outline.
- Two things that short are not due: a wall that runs from outline to outline, and the contact
  between two walls that spread by about 113 degrees or more from the tip of a notch. That's a
  little under 120, so that such a pair isn't joined and parted forever.
- Settled also means at rest: the forces balance to a millionth of a wall's tension, and the foam
  isn't poised on a saddle.
- Walls have a tension of 1, so a difference in pressure is the curvature of the wall between. The
  lowest pressure is called 0.
- A pin pulls with at most six walls' tension. Past that it gives way, and the foam isn't settled.
- A pinned bubble's pressure is the one at its pin. Its walls are still arcs, so they may miss 120
  degrees, and a right angle with the outline.
- Any other wall meets the outline at a right angle, unless it's caught on a corner that juts in.
  Two that spread from the tip of a notch count as caught once their contact is under that 1%, so
  they may stop just short of the tip.
- A wall never bends around a corner. If its middle presses on the outline or on another wall, that
  attempt has jammed.
- An attempt or a frame is given up after 40 steps that get nowhere, or 2,000 in all. Forces that
  come ten times nearer to balance count as getting somewhere.
- If no attempt settles, the closest is the one with the fewest wrong areas, then one that's at
  rest, then the one with the fewest faults, and then the earliest. The size of a fault doesn't
  count.
- Centers that are far from any even arrangement are spread out before relaxing starts. The count
  of swaps doesn't include the neighbors that this changes.
- The same scene always gives the same foam. Each scene's first frame is settled afresh, so two
  that differ a little may end with different neighbors.
- Neighbors are the bubbles that share a wall, listed in the scene's order.
- A label is at its bubble's center of area, unless that's outside the bubble or within a tenth of
  its width from the border. Then it moves to where there's more room.
- Two corners in a row count as one if they're within a trillionth of the outline's size, so an
  outline may end where it began, give or take rounding.
- If the drawing's reader goes away, as `| head` does, the command ends quietly with 141.
- An unknown field in a scene is refused, and so is a name that's blank or has a control character.
- The scene, the drawing and the report have to be three files, whether they're named or redirected.
  Otherwise the command is refused, and no file that was there is changed.

For a shot:
- Keys are checked before frames, and both are checked with or without `--shot`. In a scene with
  no `frames`, `keys` is refused even if it's empty, and `loop` even if it's false.
- A key's area or center is judged by the frames that it leads to, so the frame that's named may
  come before the key's own. A value of the wrong form, or a bubble's own area that isn't above 0,
  is named by its place in the file instead.
- A frame that asks for the same as a settled one just before it has exactly its drawing, unless
  it closes a loop. After one that didn't settle, it goes on relaxing.
- If a frame doesn't settle in one leap from a foam that was at rest, it's approached in stages, down
  to 1/128 of the way. If that fails too, the leap is what's drawn, and only its swaps count.
- A wall's end that slides into a square corner snaps around it, and past a step that the wall then
  lies along. That isn't a jam, and no line lists it, since no neighbors change. The end has to be
  within 1% of the wall's chord from the corner. If the wall presses on the step before then, or
  jams on its way to rest, the frame is red and shows the wall before its snap.
- A foam at rest doesn't move until some area is a tenth of the tolerance from its share of the
  outline, or is out of tolerance. So with a loose tolerance a slow swell goes in steps.
- A later frame's `swaps` counts those since the frame before. Two that undo each other both count,
  though no line lists them. Nor does a line list a bubble that meets or leaves the outline.
- A pressure has one color throughout a shot. Frame 1 sets the scale, so its drawing is the one that
  the scene gives without `--shot`. Higher pressures in later frames go on to a deeper pink.
- A frame's line is printed once both its files are written. If the lines' reader goes away, the
  shot ends there with 141.
- The scene, standard output and all of a shot's results have to be different files. Otherwise the
  shot is refused before anything is written. So is one where a result's name is a link to a file
  that isn't there yet.
- A shot writes nothing outside its folder. A result whose name is any other link can't be
  written, so the shot stops there with 3. That includes a link out of the folder to a redirected
  stream's file, which the command can't see to be one.

For a loop:
- Every bubble acts as if it had one more key, at the last frame, with frame 1's area and center. A
  key of its own there is refused. A loop of one frame is just that frame.
- Two foams are joined the same way if each bubble has the same neighbors and contacts with the
  outline, in the same order around it. So a mirror image doesn't count.
- A foam is in place if each bubble's center of area is at most a tenth of its width from where
  frame 1 has it. That width comes from the area that frame 1 draws.
- The loop closes if its foam is joined as in frame 1, and in place, once it has been relaxed for
  the last frame. That frame is then frame 1 again, in its drawing, its verdict and all of its
  report but `swaps`, which counts those that it took to get there.
- Failing that, it closes if the foam of the frame before passes both tests. Then `swaps` is 0.
- Otherwise the last frame is drawn, judged and listed like any other, so it may well be settled.
  Standard error says that the loop doesn't close, and the shot exits with 1.
- If that last foam is joined as in frame 1, the message names the bubble that's the most widths
  from its place, and how many, to two decimals. Of those within a millionth of a width of the
  farthest, it's the earliest in the scene.
- Without `--shot`, nothing says whether a loop would close.
