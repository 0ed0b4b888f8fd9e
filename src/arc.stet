// Circular arcs, which are the shape of a soap film between two junctions.
import math { pi }
import ./polygon { Bounds, Mass, Point, point }

// `bulge` is the angle between the chord and the arc at either end, in radians. A positive one
// bulges to the right, which is outward for a shape that's traced counterclockwise.
pub data Arc { from: Point, to: Point, bulge: F64 = 0.0 }

// Below this bulge the exact formulas lose digits, so their series take over.
pub const shallow_bulge = 0.02

pub fn Arc.reversed(self) -> Arc { Arc { from: @to, to: @from, bulge: -@bulge } }

pub fn Arc.chord(self) -> F64 { (@to - @from).length() }

pub fn Arc.length(self) -> F64 {
  if @bulge == 0.0 { @chord() } else { @chord() * @bulge / @bulge.sin() }
}

// One over the radius, with the bulge's sign.
pub fn Arc.curvature(self) -> F64 { 2.0 * @bulge.sin() / @chord() }

// The unit direction in which the arc leaves `from`.
pub fn Arc.heading(self) -> Point { turned((@to - @from).normalize_or_zero(), -@bulge) }

// The point that's a fraction of the way along the arc.
pub fn Arc.point_along(self, fraction: F64) -> Point {
  if fraction == 0.0 or @bulge == 0.0 { return @from.mix(@to, fraction) }
  angle = @bulge * fraction
  @from + turned(@to - @from, angle - @bulge) * (angle.sin() / @bulge.sin())
}

fn turned(direction: Point, angle: F64) -> Point {
  direction.rotate(point(angle.cos(), angle.sin()))
}

// The area between an arc and a chord of length 1, and that area's moment about the chord.
fn unit_segment(bulge: F64) -> (F64, F64) {
  if bulge.abs() < shallow_bulge {
    square = bulge * bulge
    return (
      bulge * (1.0 / 6.0 + square * (1.0 / 45.0 + square / 315.0)),
      square * (1.0 / 60.0 + square / 252.0),
    )
  }

  (sin, cos) = (bulge.sin(), bulge.cos())
  area = (bulge - sin * cos) / (4.0 * sin * sin)
  (area, 1.0 / 12.0 - area * cos / (2.0 * sin))
}

// The mass of the wedge that the arc sweeps out, as seen from `origin`.
pub fn Arc.mass(self, origin: Point) -> Mass {
  (a, b) = (@from - origin, @to - origin)
  square = (b - a).length_squared()
  (area, moment) = unit_segment(@bulge)
  segment = Mass { area, moment: (a + b) * (area / 2.0) - (b - a).perpendicular() * moment }
  polygon.triangle(a, b) + segment * square
}

// The mass inside a closed chain of arcs.
pub fn mass(border: [Arc], origin: Point) -> Mass {
  var total = Mass {}
  for side in border { total += side.mass(origin) }
  total
}

pub fn area(border: [Arc]) -> F64 { mass(border, (border.first() else return 0.0).from).area }

pub fn center(border: [Arc]) -> Point {
  origin = (border.first() else panic("a border has sides")).from
  origin + mass(border, origin).center()
}

// A box that holds the arc, which is nowhere further from its chord than in the middle.
fn Arc.bounds(self) -> Bounds {
  height = @chord() / 2.0 * (@bulge.abs() / 2.0).tan()
  margin = point(height, height)
  Bounds { low: @from.min(@to) - margin, high: @from.max(@to) + margin }
}

// Whether `other` meets this arc anywhere but at an end that they share.
//
// As complex numbers, a point z is on an arc when (z - from) / (to - z) has the angle -bulge, and
// that ratio's size t rises from 0 to infinity along the arc. So the point at t on `other` is on
// this arc when a quadratic in t is a positive real number. Nothing here needs a circle's center,
// so it stays accurate for arcs that are nearly straight.
fn Arc.is_met_by(self, other: Arc) -> Bool {
  turn = point(@bulge.cos(), @bulge.sin()) / (@to - @from).length_squared()
  other_turn = point(other.bulge.cos(), -other.bulge.sin())
  (a, b) = ((other.from - @from).rotate(turn), (other.to - @from).rotate(turn).rotate(other_turn))
  (c, d) = (@to - other.from, (@to - other.to).rotate(other_turn))
  constant = times_conjugate(a, c)
  linear = times_conjugate(a, d) + times_conjugate(b, c)
  square = times_conjugate(b, d)

  // At an end that's shared, one of these is exactly 0, and the root there is 0 or infinite.
  if [constant, square].any(end => end.y == 0.0 and end.x > 0.0) { return true }
  discriminant = linear.y * linear.y - 4.0 * square.y * constant.y
  if discriminant < 0.0 { return false }
  half = -(linear.y + discriminant.sqrt() * if linear.y < 0.0 { -1.0 } else { 1.0 }) / 2.0
  [half / square.y, constant.y / half].any(
    t => 0.0 < t < F64.infinity() and constant.x / t + linear.x + square.x * t >= 0.0
  )
}

fn times_conjugate(a: Point, b: Point) -> Point { point(a.dot(b), b.cross(a)) }

// Whether a closed chain of arcs runs counterclockwise without crossing or touching itself.
pub fn encloses_one_piece(border: [Arc]) -> Bool {
  0.0 < area(border) < F64.infinity()
    and border.all(side => side.from != side.to and side.bulge.abs() < pi)
    and not polygon.any_overlapping(border.map(side => side.bounds()), (i, j) => {
      border[i].from == border[j].from or border[i].is_met_by(border[j])
    })
}
