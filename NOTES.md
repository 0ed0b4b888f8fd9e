# Notes

## Open questions about the spec
- **Does the foam fill the outline, or float inside it?** The spec speaks of a sheet and of interior
  junctions, so here it fills the outline, and walls end on it. There is no open air. Areas that
  don't add up to the outline's are refused, unless the artist asks for them to be scaled.
- **What does it mean to keep a bubble where the artist wants it?** Here the artist marks it as
  pinned, and its center of area is held on the center that was given. Other centers only say where
  a bubble starts.
- **Is "least wall length" the least of all arrangements?** Here it's the least that the foam can
  reach by sliding and swapping from the artist's layout, as with real suds.
- **How far from soap may a pinned bubble look, and still be settled?** Here there's no limit. With
  one pin among 6 to 15 bubbles, the worst junction is typically 10 degrees off 120, and can be 60.
  The alternatives are a limit, which fails more scenes, or walls that aren't arcs.
- **Is it enough to try a pin from 20 starts?** "Couldn't be held" doesn't mean that it can't be.
  Pinning a fifth of a settled foam's bubbles just where they are fails in about 2% of scenes,
  mostly where areas differ widely or the outline winds. The alternative is to start from an earlier
  report.
- **May an unpinned bubble start across a gap in the outline from its center?** Here it may, since
  the first guess measures distance in straight lines. In a comb, 1 scene in 20 has such a bubble.
  The alternative is to measure inside the outline, which would change many drawings.
- **What should happen when a wall's middle presses on the outline or another wall?** Real suds
  would split the bubble, which the spec forbids, so here the attempt is given up. In a C or a
  spiral, 1 or 2% of scenes with two or three bubbles jam on every attempt. The alternative is to
  give the piece that's cut off to a neighbor, and go on.

## Rules that must always hold
1. Every bubble keeps its identity. None is lost, created or split, by a swap or otherwise.
2. Exactly three walls meet at each interior junction.
3. The foam is called settled only when every area is within tolerance and no wall is still due to
   be swapped.
4. In a settled foam, each pinned bubble is where I put it.
5. A settled foam looks like soap: away from pins, walls meet at 120 degrees, and each one curves
   by the difference between the pressures on its two sides.
6. Bubbles never overlap or leave the outline, even in a foam that didn't settle.

## Other rules that a user would notice
- A bubble's width is the square root of its area.
- A wall is due to be swapped when it's shorter than 1% of the width of the smallest bubble at its
  sides and ends. So is a bubble's contact with the outline.
- Two things that short are not due: a wall that runs from outline to outline, and the contact
  between two walls that spread by about 113 degrees or more from the tip of a notch. That's a
  little under 120, so that such a pair isn't joined and parted forever.
- Settled also means at rest: the forces balance to a millionth of a wall's tension, and the foam
  isn't poised on a saddle.
- Walls have a tension of 1, so a difference in pressure is the curvature of the wall between. The
  lowest pressure is called 0.
- A pin pulls with at most six walls' tension. Past that it gives way, and the foam isn't settled.
- A pinned bubble's pressure is the one at its pin. Its walls are still arcs, so they may miss 120
  degrees, and a right angle with the outline.
- Any other wall meets the outline at a right angle, unless it's caught on a corner that juts in.
  Two that spread from the tip of a notch count as caught once their contact is under that 1%, so
  they may stop just short of the tip.
- A wall never bends around a corner. If its middle presses on the outline or on another wall, that
  attempt has jammed.
- An attempt is given up after 40 steps that get nowhere, or 2,000 in all.
- If no attempt settles, the closest is the one with the fewest wrong areas, then one that's at
  rest, then the one with the fewest faults, and then the earliest. The size of a fault doesn't
  count.
- Centers that are far from any even arrangement are spread out before relaxing starts. The count
  of swaps doesn't include the neighbors that this changes.
- The same scene always gives the same foam. Each scene is settled afresh, so two that differ a
  little may end with different neighbors.
- Neighbors are the bubbles that share a wall, listed in the scene's order.
- A label is at its bubble's center of area, unless that's outside the bubble or within a tenth of
  its width from the border. Then it moves to where there's more room.
- Two corners in a row count as one if they're within a trillionth of the outline's size, so an
  outline may end where it began, give or take rounding.
- If the drawing's reader goes away, as `| head` does, the command ends quietly with 141.
- An unknown field in a scene is refused, and so is a name that's blank or has a control character.
- The scene, the drawing and the report have to be three files, whether they're named or redirected.
  Otherwise the command is refused, and no file that was there is changed.
