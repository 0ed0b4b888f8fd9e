# Notes

## Open questions about the spec
- **Does the foam fill the outline, or float inside it?** The spec speaks of a sheet and of interior
  junctions, so here it fills the outline, and walls end on it. There is no open air. Areas that
  don't add up to the outline's are refused, unless the artist asks for them to be scaled.
- **What does it mean to keep a bubble where the artist wants it?** Here the artist marks it as
  pinned, and its center of area is held on the center that was given. Other centers only say where
  a bubble starts.
- **Is "least wall length" the least of all arrangements?** Here it's the least that the foam can
  reach by sliding and swapping from the artist's layout, as with real suds.

## Rules that must always hold
1. Every bubble keeps its identity. None is lost, created or split, by a swap or otherwise.
2. Exactly three walls meet at each interior junction.
3. The foam is called settled only when every area is within tolerance and no wall is still due to
   be swapped.
4. In a settled foam, each pinned bubble is where I put it.
5. A settled foam looks like soap: away from pins, walls meet at 120 degrees, and each one curves
   by the difference between the pressures on its two sides.
6. Bubbles never overlap or leave the outline, even in a foam that didn't settle.
