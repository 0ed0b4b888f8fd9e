// Circular arcs, which are the shape of a soap film between two junctions.
import ./polygon { Mass, Point, point }

// `bulge` is the angle between the chord and the arc at either end, in radians. A positive one
// bulges to the right, which is outward for a shape that's traced counterclockwise.
pub data Arc { from: Point, to: Point, bulge: F64 = 0.0 }

// Below this bulge the exact formulas lose digits, so their series take over.
pub const shallow_bulge = 0.02

// The largest turn between two pieces of a flattened arc, in radians.
const flattening_turn = 0.1

pub fn Arc.reversed(self) -> Arc { Arc { from: @to, to: @from, bulge: -@bulge } }

pub fn Arc.chord(self) -> F64 { (@to - @from).length() }

pub fn Arc.length(self) -> F64 {
  if @bulge == 0.0 { @chord() } else { @chord() * @bulge / @bulge.sin() }
}

// One over the radius, with the bulge's sign.
pub fn Arc.curvature(self) -> F64 { 2.0 * @bulge.sin() / @chord() }

// The unit direction in which the arc leaves `from`.
pub fn Arc.heading(self) -> Point { turned((@to - @from).normalize_or_zero(), -@bulge) }

// The point that's a fraction of the way along the arc.
pub fn Arc.point_along(self, fraction: F64) -> Point {
  if fraction == 0.0 or @bulge == 0.0 { return @from.mix(@to, fraction) }
  angle = @bulge * fraction
  @from + turned(@to - @from, angle - @bulge) * (angle.sin() / @bulge.sin())
}

fn turned(direction: Point, angle: F64) -> Point {
  direction.rotate(point(angle.cos(), angle.sin()))
}

// The area between an arc and a chord of length 1, and that area's moment about the chord.
fn unit_segment(bulge: F64) -> (F64, F64) {
  if bulge.abs() < shallow_bulge {
    square = bulge * bulge
    return (
      bulge * (1.0 / 6.0 + square * (1.0 / 45.0 + square / 315.0)),
      square * (1.0 / 60.0 + square / 252.0),
    )
  }

  (sin, cos) = (bulge.sin(), bulge.cos())
  area = (bulge - sin * cos) / (4.0 * sin * sin)
  (area, 1.0 / 12.0 - area * cos / (2.0 * sin))
}

// The mass of the wedge that the arc sweeps out, as seen from `origin`.
pub fn Arc.mass(self, origin: Point) -> Mass {
  (a, b) = (@from - origin, @to - origin)
  square = (b - a).length_squared()
  (area, moment) = unit_segment(@bulge)
  segment = Mass { area, moment: (a + b) * (area / 2.0) - (b - a).perpendicular() * moment }
  polygon.triangle(a, b) + segment * square
}

// The mass inside a closed chain of arcs.
pub fn mass(border: [Arc], origin: Point) -> Mass {
  var total = Mass {}
  for side in border { total += side.mass(origin) }
  total
}

pub fn area(border: [Arc]) -> F64 { mass(border, (border.first() else return 0.0).from).area }

pub fn center(border: [Arc]) -> Point {
  origin = (border.first() else panic("a border has sides")).from
  origin + mass(border, origin).center()
}

// A polygon that follows a closed chain of arcs closely.
pub fn flatten(border: [Arc]) -> List<Point> {
  var corners = List<Point>()
  for side in border {
    pieces = (2.0 * side.bulge.abs() / flattening_turn).ceil().to_int_clamped(1, 64)
    for piece in 0..pieces { corners.push(side.point_along(F64(piece) / F64(pieces))) }
  }

  corners
}

// Whether a closed chain of arcs runs counterclockwise without crossing itself.
pub fn encloses_one_piece(border: [Arc]) -> Bool {
  area(border) > 0.0 and polygon.is_simple(flatten(border))
}
