// Points and polygons. "Counterclockwise" and "left" are meant with the y axis pointing up.
import vectors { Vec2 }

pub type Point = Vec2<F64>

pub fn point(x: F64, y: F64) -> Point { Vec2 { x, y } }

// An area, and its first moment about some origin. The masses of a shape's parts add up.
pub data Mass { area: F64 = 0.0, moment: Point = point(0.0, 0.0) }

pub Mass is vector

// The center of area, measured from the same origin as the moment.
pub fn Mass.center(self) -> Point { @moment / @area }

// The triangle from the origin to `a` to `b`. Its area is negative if it runs clockwise.
pub fn triangle(a: Point, b: Point) -> Mass {
  area = a.cross(b) / 2.0
  Mass { area, moment: (a + b) * (area / 3.0) }
}

// An origin close to the polygon keeps rounding errors small.
pub fn mass(corners: [Point], origin: Point) -> Mass {
  var total = Mass {}
  for i, corner in corners {
    total += triangle(corner - origin, corners[(i + 1) % corners.size] - origin)
  }

  total
}

// The area is negative if the corners run clockwise.
pub fn area(corners: [Point]) -> F64 { mass(corners, corners.first() else return 0.0).area }

pub data Bounds { low: Point, high: Point }

pub fn bounds(points: [Point]) -> Bounds {
  require points.size > 0

  var low = points[0], high = points[0]
  for each in points { (low, high) = (low.min(each), high.max(each)) }
  Bounds { low, high }
}

pub fn contains(corners: [Point], spot: Point) -> Bool {
  var is_inside = false
  for i, a in corners {
    b = corners[(i + 1) % corners.size]
    if (a.y > spot.y) != (b.y > spot.y) and ((b - a).cross(spot - a) > 0.0) == (b.y > a.y) {
      is_inside = not is_inside
    }
  }

  is_inside
}

data Segment { index: Int, from: Point, to: Point }

// Whether `other` has an end on each side of this segment's line, or one on the line.
fn Segment.line_meets(self, other: Segment) -> Bool {
  first = (@to - @from).cross(other.from - @from)
  second = (@to - @from).cross(other.to - @from)
  min(first, second) <= 0.0 <= max(first, second)
}

// Whether no two sides cross or touch, apart from neighbors at their shared corner.
pub fn is_simple(corners: [Point]) -> Bool {
  count = corners.size
  if count < 3 or not corners.all(corner => corner.is_finite()) { return false }
  if count == 3 { return area(corners) != 0.0 }

  // Sweeping from left to right compares only the sides whose ranges of x overlap.
  var sides = List.filled_by(count, index => Segment {
    index,
    from: corners[index],
    to: corners[(index + 1) % count],
  })

  sides.sort_by(side => min(side.from.x, side.to.x))
  for i, side in sides {
    low = side.from.min(side.to)
    high = side.from.max(side.to)
    for other in sides[i + 1..] {
      if min(other.from.x, other.to.x) > high.x { break }
      if min(other.from.y, other.to.y) > high.y or max(other.from.y, other.to.y) < low.y {
        continue
      }

      apart = (side.index - other.index).abs()
      if 1 < apart < count - 1 and side.line_meets(other) and other.line_meets(side) {
        return false
      }
    }
  }

  true
}
