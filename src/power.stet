// Power diagrams, which share the plane among weighted sites along straight lines. With the right
// weights, each site's cell has any chosen area, which makes a good first guess at a foam.
import ./network { outside }
import ./outline { Outline }
import ./polygon { Mass, Point, point }
import ./sparse { Matrix }

// Relaxing corrects whatever error is left in the areas, so a rough fit is enough.
const fit_tolerance = 0.01
const max_fit_steps = 200

// A point belongs to the site for which its squared distance, less the weight, is smallest.
pub data Site { at: Point, weight: F64 = 0.0 }

// `neighbor` is the site beyond the side that begins at this corner, or `outside`.
pub data Corner { at: Point, neighbor: Int }

// Positive if the spot belongs to the rival rather than to this site.
fn Site.loses_by(self, rival: Site, spot: Point) -> F64 {
  (rival.at - @at).dot((spot - @at) + (spot - rival.at)) + rival.weight - @weight
}

// Cuts from a polygon the part that the site `own` loses to the site `rival`.
fn clip(edit ring: List<Corner>, sites: [Site], own: Int, rival: Int) {
  if ring.all(corner => sites[own].loses_by(sites[rival], corner.at) <= 0.0) { return }

  var kept = List<Corner>()
  for i, corner in ring {
    next = ring[(i + 1) % ring.size].at
    here = sites[own].loses_by(sites[rival], corner.at)
    there = sites[own].loses_by(sites[rival], next)
    if here <= 0.0 { kept.push(corner) }
    if (here <= 0.0) != (there <= 0.0) {
      at = corner.at.mix(next, here / (here - there))
      kept.push(Corner { at, neighbor: if here <= 0.0 { rival } else { corner.neighbor } })
    }
  }

  ring = kept
}

fn frame(outline: Outline) -> List<Corner> {
  bounds = polygon.bounds(outline.corners)
  margin = (bounds.high - bounds.low) * 0.01
  (low, high) = (bounds.low - margin, bounds.high + margin)
  [low, point(high.x, low.y), high, point(low.x, high.y)].map(at => Corner {
    at,
    neighbor: outside,
  })
}

// Each site's convex cell, within a rectangle that's a little larger than the outline.
pub fn cells(outline: Outline, sites: [Site]) -> List<List<Corner>> {
  whole = frame(outline)
  heaviest = sites.map(site => site.weight).max() else return []
  by_x = List.filled_by(sites.size, i => i).sorted_by(i => sites[i].at.x)
  var rings = List.filled(sites.size, whole)
  for rank, own in by_x {
    edit ring = rings[own]
    site = sites[own]

    // Try the rivals to the left and right in turn, until they're too far off to take any corner.
    var sides: List<Int> = [-1, 1], offset = 1
    while not sides.is_empty() {
      sides.retain(side => {
        rival = by_x.get(rank + side * offset) else return false
        x = sites[rival].at.x
        is_in_reach = ring.any(corner => {
          gap = max((x - corner.at.x) * F64(side), 0.0)
          gap * gap - heaviest < (corner.at - site.at).length_squared() - site.weight
        })

        if is_in_reach { clip(edit ring, sites, own, rival) }
        is_in_reach
      })

      offset += 1
    }
  }

  rings
}

// The part of each cell that's inside the outline. Where that's in several pieces, they're joined
// by sides that go there and back, and so cancel out in any sum.
fn cells_inside(outline: Outline, sites: [Site]) -> List<List<Corner>> {
  var rings = cells(outline, sites)
  for own, edit ring in rings {
    if ring.is_empty() { continue }
    var inside = outline.corners.map(at => Corner { at, neighbor: outside })
    for corner in ring {
      if corner.neighbor != outside { clip(edit inside, sites, own, corner.neighbor) }
    }

    ring = inside
  }

  rings
}

pub type Diagram { pub readonly sites: List<Site>, rings: List<List<Corner>>, masses: List<Mass> }

pub fn Diagram.new(outline: Outline, take sites: List<Site>) -> Diagram {
  rings = cells_inside(outline, sites)
  masses = List.filled_by(sites.size, i => polygon.mass(rings[i].map(c => c.at), sites[i].at))
  Diagram { sites, rings, masses }
}

pub fn Diagram.area(self, cell: Int) -> F64 { @masses[cell].area }

pub fn Diagram.center(self, cell: Int) -> Point { @sites[cell].at + @masses[cell].center() }

fn Diagram.misfit(self, areas: [F64]) -> F64 {
  List.filled_by(areas.size, i => (@area(i) / areas[i] - 1.0).abs()).max() else 0.0
}

// Newton's change to the weights, or none if the cells don't all connect.
fn Diagram.weight_changes(self, areas: [F64]) -> List<F64>? {
  var matrix = Matrix(areas.size)
  matrix.add(0, 0, 1.0)  // Only differences of weights matter, so this holds the first one still.
  for own, ring in @rings {
    for i, corner in ring {
      rival = corner.neighbor
      if rival < own { continue }
      apart = @sites[rival].at - @sites[own].at
      rate = apart.cross(ring[(i + 1) % ring.size].at - corner.at) / (2.0 * apart.length_squared())
      matrix.add(own, own, rate)
      matrix.add(rival, rival, rate)
      matrix.add(own, rival, -rate)
    }
  }

  factors = try matrix.factor(matrix.elimination_order(@sites.map(site => site.at)))
  factors.solve(List.filled_by(areas.size, i => areas[i] - @area(i)))
}

// Weighs sites at these places until their cells have about these areas, which fill the outline.
// This is the damped Newton method of Kitagawa, Mérigot and Thibert. It never lets a cell vanish.
pub fn fit(outline: Outline, places: [Point], areas: [F64]) -> Diagram {
  var diagram = Diagram(outline, places.map(at => Site { at })), share = 1.0
  floors = List.filled_by(areas.size, i => min(diagram.area(i), areas[i]) / 2.0)
  for _ in 0..max_fit_steps {
    if diagram.misfit(areas) < fit_tolerance { break }
    changes = diagram.weight_changes(areas) else break
    share = min(2.0 * share, 1.0)
    loop {
      var sites = copy diagram.sites
      for i, edit site in sites { site.weight += share * changes[i] }
      trial = Diagram(outline, sites)
      keeps_cells = every i, floor in floors { trial.area(i) >= floor }
      if keeps_cells and trial.misfit(areas) < diagram.misfit(areas) {
        diagram = trial
        break
      }

      share /= 2.0
      if share < 1e-9 { return diagram }
    }
  }

  diagram
}
