// The polygon that holds the foam. A place on it is given by a station, which is the distance
// counterclockwise from its first corner.
import ./arc { Arc }
import ./polygon { Point }

// A corner repeats the one beside it if they're within this share of the outline's size. A side
// that short is a rounding error, which may point any way and so pass for a notch or a crossing.
const repeat_share = 1e-12

pub type Outline {
  pub readonly corners: List<Point>,  // These run counterclockwise.
  stations: List<F64>,                // There's one for each corner, and then the whole perimeter.
}
  claim @corners.size >= 3 and @stations.size == @corners.size + 1

// Takes corners in either direction, and skips repeats. Returns none unless they're a simple
// polygon that can be measured.
pub fn Outline.through(given: [Point]) -> Outline? {
  if given.is_empty() { return none }
  var corners = without_repeats(given)
  mass = polygon.mass(corners, given[0])
  if not mass.moment.is_finite() or mass.area == 0.0 or not polygon.is_simple(corners) {
    return none
  }

  if mass.area < 0.0 { corners.reverse() }

  var stations: List<F64> = [0.0]
  for i, corner in corners {
    stations.push(stations[i] + (corners[(i + 1) % corners.size] - corner).length())
  }

  Outline { corners, stations }
}

fn without_repeats(given: [Point]) -> List<Point> {
  bounds = polygon.bounds(given)
  gap = repeat_share * (bounds.high - bounds.low).max_abs_component()
  var corners = List<Point>()
  for corner in given {
    if corners.last() is some(last) and (corner - last).length() <= gap { continue }
    corners.push(corner)
  }

  while corners.size > 1 and (corners[corners.size - 1] - corners[0]).length() <= gap {
    _ = corners.pop()
  }

  corners
}

pub fn Outline.area(self) -> F64 { polygon.area(@corners) }

pub fn Outline.perimeter(self) -> F64 { @stations[@corners.size] }

// The side that begins at a corner. Indexes go on around the outline in both directions.
pub fn Outline.side(self, index: Int) -> Arc {
  count = @corners.size
  Arc { from: @corners[index.floor_mod(count)], to: @corners[(index + 1).floor_mod(count)] }
}

// The side that a station is on. A corner belongs to the side that begins there.
fn Outline.side_at(self, station: F64) -> Int {
  @stations[1..@corners.size].partition_point(start => start <= station)
}

// The station that's a fraction of the way along a side.
pub fn Outline.station_on(self, side: Int, fraction: F64) -> F64 {
  @advanced(@stations[side], (@stations[side + 1] - @stations[side]) * fraction)
}

pub fn Outline.point_at(self, station: F64) -> Point {
  side = @side_at(station)
  @corners[side] + @side(side).heading() * (station - @stations[side])
}

// The unit direction in which stations rise.
pub fn Outline.heading_at(self, station: F64) -> Point { @side(@side_at(station)).heading() }

// The station that's `distance` further on, or back if that's negative.
pub fn Outline.advanced(self, station: F64, distance: F64) -> F64 {
  further = (station + distance).floor_mod(@perimeter())
  if further == @perimeter() { 0.0 } else { further }
}

// Whether the outline turns clockwise at a corner, which then juts into the foam.
fn Outline.juts_in(self, corner: Int) -> Bool {
  (before, after) = (@side(corner - 1).heading(), @side(corner).heading())
  before.cross(after).atan2(before.dot(after)) < -1e-9
}

// Whether a corner juts in on the way counterclockwise from one station to another, or at either.
pub fn Outline.juts_in_between(self, from: F64, to: F64) -> Bool {
  any corner in 0..@corners.size {
    @distance(from, @stations[corner]) <= @distance(from, to) and @juts_in(corner)
  }
}

// If a station is exactly on a corner that juts in, returns the heading that leads up to it.
pub fn Outline.heading_into_corner(self, station: F64) -> Point? {
  side = @side_at(station)
  if station == @stations[side] and @juts_in(side) { @side(side - 1).heading() } else { none }
}

// Like `advanced`, but stops at the last corner that juts in, if it passes any. A wall's end is
// often shortest exactly there, and would otherwise keep stepping over it.
pub fn Outline.slid(self, station: F64, distance: F64) -> F64 {
  end = @advanced(station, distance)
  if distance == 0.0 or end == station { return station }
  (from, to) = if distance > 0.0 { (station, end) } else { (end, station) }
  var stop: F64? = none
  for index in @side_at(from) + 1..=@side_at(to) + if to < from { @corners.size } else { 0 } {
    corner = index % @corners.size
    if @juts_in(corner) and @stations[corner] != station and (stop is none or distance > 0.0) {
      stop = @stations[corner]
    }
  }

  stop else end
}

// A side as it's met on a walk along the outline, with the station at which the walk leaves it.
pub data Leg { heading: Point, end: F64 }

// The sides on the way from a station to the one that's `distance` further on, or back.
pub fn Outline.walk(self, station: F64, distance: F64) -> List<Leg> {
  count = @corners.size
  var legs = List<Leg>()
  for passed in 0..count {
    side = (@side_at(station) + if distance > 0.0 { passed } else { -passed }).floor_mod(count)
    (heading, end, walked) = if distance > 0.0 {
      next = @stations[(side + 1) % count]
      (@side(side).heading(), next, @distance(station, next))
    } else {
      (-@side(side).heading(), @stations[side], @distance(@stations[side], station))
    }

    if walked > 0.0 { legs.push(Leg { heading, end }) }
    if walked > distance.abs() { break }
  }

  legs
}

// How far it is counterclockwise from one station to another.
pub fn Outline.distance(self, from: F64, to: F64) -> F64 {
  if to >= from { to - from } else { to - from + @perimeter() }
}

// The straight pieces that lead counterclockwise from one station to another.
pub fn Outline.path(self, from: F64, to: F64) -> List<Arc> {
  first = @side_at(from)
  last = @side_at(to) + if to < from { @corners.size } else { 0 }
  end = @point_at(to)
  var pieces = List<Arc>(), at = @point_at(from)
  for side in first..last {
    corner = @side(side).to
    if corner != at { pieces.push(Arc { from: at, to: corner }) }
    at = corner
  }

  if end != at { pieces.push(Arc { from: at, to: end }) }
  pieces
}
