// Checks a layout against what's known of soap films, using only the shapes that would be drawn.
import random
import ./arc { Arc }
import ./layout { Layout }
import ./outcome { Outcome }
import ./polygon { Point, point }
import ./scene { Scene }

// The foam was called settled, and keeps every rule for that.
pub fn expect_settled(scene: Scene, outcome: Outcome) {
  expect outcome.verdict.flaws == []
  expect_tiling(scene, outcome.layout)
  expect_areas(scene, outcome.layout)
  expect_no_swap_due(scene, outcome.layout)
}

// It also has soap's angles and curves, which a pin or a notch may bend.
pub fn expect_settled_soap(scene: Scene, outcome: Outcome) {
  expect_settled(scene, outcome)
  expect_soap(scene, outcome.layout)
}

// A polygon that's close enough to a border to measure it without the formulas for arcs.
pub fn traced(border: [Arc], pieces: Int = 64) -> List<Point> {
  border.flat_map(side => List.filled_by(pieces, i => side.point_along(F64(i) / F64(pieces))))
}

fn distance_to(side: Arc, spot: Point) -> F64 {
  along = (spot - side.from).dot(side.heading()).clamp(0.0, side.chord())
  (spot - side.from - side.heading() * along).length()
}

// The sides of the outline that a spot is on.
fn sides_through(scene: Scene, spot: Point) -> List<Arc> {
  sides = List.filled_by(scene.outline.corners.size, i => scene.outline.side(i))
  sides.filter(side => distance_to(side, spot) < 1e-9 * scene.outline.perimeter())
}

// For each wall's end, all the walls that leave from there.
fn meetings(layout: Layout) -> List<List<Arc>> {
  var leaving = Map<(u64, u64), List<Arc>>()
  for wall in layout.walls {
    for arc in [wall.arc, wall.arc.reversed()] {
      leaving.get_or_insert((arc.from.x.bits(), arc.from.y.bits()), []).push(arc)
    }
  }

  leaving.values()
}

// These hold whether or not the foam settled.
pub fn expect_tiling(scene: Scene, layout: Layout) {
  expect_junctions(scene, layout)
  expect_cover(scene, layout)
}

fn expect_junctions(scene: Scene, layout: Layout) {
  for walls in meetings(layout) {
    expect walls.size == if sides_through(scene, walls[0].from).is_empty() { 3 } else { 1 }
  }

  for junction in layout.junctions {
    expect junction.is_on_outline == not sides_through(scene, junction.at).is_empty()
  }
}

// The bubbles fill the outline, and none overlaps another or leaves it.
pub fn expect_cover(scene: Scene, layout: Layout) {
  expect layout.cells.size == scene.bubbles.size
  for spot in traced(layout.walls.map(wall => wall.arc)) {
    expect polygon.contains(scene.outline.corners, spot)
      or not sides_through(scene, spot).is_empty()
  }

  for i, cell in layout.cells {
    for other in 0..layout.cells.size {
      shares_wall =
        layout.walls.any(w => (w.left, w.right) == (i, other) or (w.right, w.left) == (i, other))
      expect cell.neighbors.has(other) == shares_wall
    }
  }

  expect layout.cells.sum(cell => arc.area(cell.border) / scene.outline.area()).is_near(1.0, 1e-6)

  var rng = random.new(1)
  shapes = layout.cells.map(cell => traced(cell.border))
  bounds = polygon.bounds(scene.outline.corners)
  for _ in 0..40 {
    spot = bounds.low + (bounds.high - bounds.low).times(point(rng.float(), rng.float()))
    expect shapes.count(shape => polygon.contains(shape, spot))
      == Int(polygon.contains(scene.outline.corners, spot))
  }
}

// One wall can go nearly all around a bubble, and 64 pieces would then miss 0.16% of its area.
pub fn expect_areas(scene: Scene, layout: Layout) {
  for i, bubble in scene.bubbles {
    expect (polygon.area(traced(layout.cells[i].border, pieces: 256)) / bubble.area).is_near(
      1.0,
      scene.tolerance,
    )
  }
}

// How far it is around the outline to a spot on it.
fn distance_around(scene: Scene, spot: Point) -> F64 {
  // Near the tip of a notch, a spot may be within rounding of both sides.
  nearest = sides_through(scene, spot).min_by(side => distance_to(side, spot))
  var distance = 0.0
  for i in 0..scene.outline.corners.size {
    side = scene.outline.side(i)
    if nearest == side { return distance + (spot - side.from).length() }
    distance += side.chord()
  }

  panic("the spot is on the outline")
}

// The shortest that anything between two junctions may be.
fn least_length(scene: Scene, layout: Layout, ends: [Point]) -> F64 {
  beside = layout.walls.filter(wall => ends.has(wall.arc.from) or ends.has(wall.arc.to))
  areas = beside.flat_map(wall => [scene.bubbles[wall.left].area, scene.bubbles[wall.right].area])
  0.01 * (areas.min() else panic("a junction has a wall")).sqrt()
}

// No wall, and no contact with the outline, is short enough to be swapped.
fn expect_no_swap_due(scene: Scene, layout: Layout) {
  for wall in layout.walls {
    ends = [wall.arc.from, wall.arc.to]
    expect wall.arc.length() >= least_length(scene, layout, ends)
      or ends.all(end => not sides_through(scene, end).is_empty())
  }

  leaving = meetings(layout)
    .filter(walls => walls.size == 1)
    .map(walls => walls[0])
    .sorted_by(wall => distance_around(scene, wall.from))
  for i, wall in leaving {
    next = leaving[(i + 1) % leaving.size]
    gap = distance_around(scene, next.from) - distance_around(scene, wall.from)
    contact = gap.floor_mod(scene.outline.perimeter())
    if contact >= least_length(scene, layout, [wall.from, next.from]) { continue }

    // Only walls that spread widely from a notch may be this close.
    expect wall.heading().dot(next.heading()) < 113.0.to_radians().cos()
    expect any corner in 0..scene.outline.corners.size {
      (before, after) = (scene.outline.side(corner - 1), scene.outline.side(corner))
      before.heading().cross(after.heading()) < 0.0
        and (after.from - wall.from).length() <= 1.001 * contact
    }
  }
}

// Plateau's and Laplace's laws.
pub fn expect_soap(scene: Scene, layout: Layout) {
  for walls in meetings(layout) {
    var pull = point(0.0, 0.0)
    for wall in walls { pull += wall.heading() }

    // Three unit pulls cancel only at 120 degrees. On the outline, a wall pulls along no side.
    spot = walls[0].from
    if walls.size == 3 { expect pull.length() < 1e-4 }
    for side in sides_through(scene, spot) {
      for end in [side.from, side.to] { expect pull.dot(end - spot) < 1e-4 * side.chord() }
    }
  }

  for wall in layout.walls {
    difference = layout.cells[wall.left].pressure - layout.cells[wall.right].pressure
    expect (wall.arc.curvature() - difference).abs() * wall.arc.chord() < 1e-4
  }
}
