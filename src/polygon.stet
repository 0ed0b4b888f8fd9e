// Points and polygons. "Counterclockwise" and "left" are meant with the y axis pointing up.
import vectors { Vec2 }

pub type Point = Vec2<F64>

pub fn point(x: F64, y: F64) -> Point { Vec2 { x, y } }

// An area, and its first moment about some origin. The masses of a shape's parts add up.
pub data Mass { area: F64 = 0.0, moment: Point = point(0.0, 0.0) }

pub Mass is vector

// The center of area, measured from the same origin as the moment.
pub fn Mass.center(self) -> Point { @moment / @area }

// The triangle from the origin to `a` to `b`. Its area is negative if it runs clockwise.
pub fn triangle(a: Point, b: Point) -> Mass {
  area = a.cross(b) / 2.0
  Mass { area, moment: (a + b) * (area / 3.0) }
}

// An origin close to the polygon keeps rounding errors small.
pub fn mass(corners: [Point], origin: Point) -> Mass {
  var total = Mass {}
  for i, corner in corners {
    total += triangle(corner - origin, corners[(i + 1) % corners.size] - origin)
  }

  total
}

// The area is negative if the corners run clockwise.
pub fn area(corners: [Point]) -> F64 { mass(corners, corners.first() else return 0.0).area }

pub data Bounds { low: Point, high: Point }

pub fn bounds(points: [Point]) -> Bounds {
  require points.size > 0

  var low = points[0], high = points[0]
  for each in points { (low, high) = (low.min(each), high.max(each)) }
  Bounds { low, high }
}

pub fn contains(corners: [Point], spot: Point) -> Bool {
  var is_inside = false
  for i, a in corners {
    b = corners[(i + 1) % corners.size]
    if (a.y > spot.y) != (b.y > spot.y) and ((b - a).cross(spot - a) > 0.0) == (b.y > a.y) {
      is_inside = not is_inside
    }
  }

  is_inside
}

// How far a spot is from the nearest side. It's negative outside the polygon.
pub fn clearance(corners: [Point], spot: Point) -> F64 {
  var nearest = F64.infinity()
  for i, a in corners {
    side = corners[(i + 1) % corners.size] - a
    heading = side.normalize_or_zero()
    foot = a + heading * (spot - a).dot(heading).clamp(0.0, side.length())
    nearest = min(nearest, (spot - foot).length())
  }

  if contains(corners, spot) { nearest } else { -nearest }
}

// The middle of the widest piece that a polygon cuts from each of some evenly spaced rows.
pub fn spots_inside(corners: [Point], rows: Int) -> List<Point> {
  box = bounds(corners)
  var spots = List<Point>()
  for row in 0..rows {
    y = box.low.y + (box.high.y - box.low.y) * (F64(row) + 0.5) / F64(rows)
    var crossings = List<F64>()
    for i, a in corners {
      b = corners[(i + 1) % corners.size]
      if (a.y > y) != (b.y > y) { crossings.push(a.mix(b, (y - a.y) / (b.y - a.y)).x) }
    }

    crossings.sort_by(x => x)
    if crossings.chunks(2).list().max_by(ends => ends[1] - ends[0]) is some(widest) {
      spots.push(point((widest[0] + widest[1]) / 2.0, y))
    }
  }

  spots
}

// Whether any two boxes that overlap or touch pass a test, which is given their indexes.
pub fn any_overlapping(boxes: [Bounds], passes: fn(Int, Int) -> Bool) -> Bool {
  // Sweeping from left to right compares only the boxes whose ranges of x overlap.
  var order = List.filled_by(boxes.size, index => index)
  order.sort_by(index => boxes[index].low.x)
  for at, first in order {
    box = boxes[first]
    for second in order[at + 1..] {
      other = boxes[second]
      if other.low.x > box.high.x { break }
      if other.low.y <= box.high.y and other.high.y >= box.low.y and passes(first, second) {
        return true
      }
    }
  }

  false
}

data Segment { from: Point, to: Point }

// Whether `other` has an end on each side of this segment's line, or one on the line.
fn Segment.line_meets(self, other: Segment) -> Bool {
  first = (@to - @from).cross(other.from - @from)
  second = (@to - @from).cross(other.to - @from)
  min(first, second) <= 0.0 <= max(first, second)
}

// Whether no two sides cross or touch, apart from neighbors at their shared corner.
pub fn is_simple(corners: [Point]) -> Bool {
  count = corners.size
  if count < 3 or not corners.all(corner => corner.is_finite()) { return false }
  if count == 3 { return area(corners) != 0.0 }

  sides = List.filled_by(count, i => Segment { from: corners[i], to: corners[(i + 1) % count] })
  not any_overlapping(sides.map(side => bounds([side.from, side.to])), (i, j) => {
    1 < (i - j).abs() < count - 1
      and sides[i].line_meets(sides[j])
      and sides[j].line_meets(sides[i])
  })
}
