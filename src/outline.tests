import ./samples { letter_l, outline_of, points, rectangle }
import ./polygon { point }

test "either direction will do, and so will a repeated first corner" {
  clockwise = points([(0.0, 0.0), (0.0, 1.0), (0.0, 1.0), (2.0, 1.0), (2.0, 0.0), (0.0, 0.0)])
  outline = Outline.through(clockwise) else panic("it's a rectangle")
  expect outline.corners.size == 4 and outline.area() == 2.0 and outline.perimeter() == 6.0
}

test "an outline may end a rounding error past where it began" {
  corners = points([(1.0, 0.0), (0.0, 1.0), (-1.0, 0.0), (0.0, -1.0), (1.0, 6e-16)])
  expect Outline.through(corners)?.corners == corners[..4]
}

test "a corner that's repeated but for rounding counts once, and no true corner is lost" (
  at: u8,
  degrees: u16,
  digits: u8,
) {
  scale = each(1e-9, 1.0, 1e9)
  plain = letter_l().corners.map(corner => corner * scale)
  angle = F64(degrees).to_radians()
  miss = point(angle.cos(), angle.sin()) * scale / 10.0.powi(13 + Int(digits) % 4)
  var given = copy plain
  given.insert(Int(at) % 7, plain[(Int(at) % 7 + each(0, 5)) % 6] + miss)
  outline = Outline.through(given) else panic("it's an L")
  expect outline.corners.size == 6
  for corner in plain {
    expect outline.corners.any(kept => (kept - corner).length() < 1e-12 * scale)
  }

  expect rectangle(scale, scale * 1e-10).corners.size == 4
}

test "an outline needs an inside" {
  expect Outline.through([]) is none
  expect Outline.through(points([(0.0, 0.0), (1e150, 0.0), (0.0, 1e150)])) is none
  expect Outline.through(points([(0.0, 0.0), (1.0, 1.0), (2.0, 2.0)])) is none
  expect Outline.through(points([(0.0, 0.0), (2.0, 2.0), (2.0, 0.0), (0.0, 1.0)])) is none
  expect Outline.through(points([(0.0, 0.0), (1e200, 0.0), (0.0, 1e200)])) is none
}

test "stations go around the outline" {
  outline = rectangle(2.0, 1.0)
  expect outline.point_at(2.5) == point(2.0, 0.5)
  expect outline.heading_at(2.0) == point(0.0, 1.0)
  expect outline.station_on(2, 0.25) == 3.5
  expect outline.advanced(0.5, -1.0) == 5.5 and outline.advanced(0.0, -1e-20) == 0.0
  expect outline.distance(5.5, 0.5) == 1.0 and outline.distance(0.5, 5.5) == 5.0
}

test "a path turns at each corner that it passes" {
  outline = rectangle(2.0, 1.0)
  expect outline.path(0.5, 1.0).map(piece => piece.to) == points([(1.0, 0.0)])
  expect outline.path(5.5, 2.0).map(piece => piece.to) == points([(0.0, 0.0), (2.0, 0.0)])
  expect outline.path(1.0, 0.5).sum(piece => piece.length()) == 5.5
}

test "a slide stops at a corner that juts in, but not at any other" {
  outline = letter_l()  // Its inner corner is at station 4.
  expect outline.slid(3.5, 1.0) == 4.0 and outline.slid(4.25, -2.0) == 4.0
  expect outline.slid(4.0, 1.5) == 5.5 and outline.slid(4.0, -1.5) == 2.5
  expect outline.slid(7.5, 1.0) == 0.5 and outline.slid(0.5, -5.0) == 4.0
  expect outline.heading_into_corner(4.0) == point(-1.0, 0.0)
  expect outline.heading_into_corner(3.0) is none and outline.heading_into_corner(4.5) is none
}

test "a stretch has a notch only if it reaches a corner that juts in" {
  outline = letter_l()  // Its inner corner is at station 4.
  expect [(3.9, 4.1), (3.9, 4.0), (4.0, 4.1), (7.0, 4.5)].all(
    ((a, b)) => outline.juts_in_between(a, b)
  )
  expect not [(3.8, 3.9), (2.9, 3.1), (4.1, 3.9)].any(((a, b)) => outline.juts_in_between(a, b))
}

test "a notch juts in and a spike doesn't, from the bluntest to the sharpest" {
  depth = 10.0.powi(each(-8..12))
  for (tip, is_notch) in [(-depth, true), (depth, false)] {
    floor = -2.0 * max(depth, 1.0)
    outline = outline_of([(0.0, tip), (-1.0, 0.0), (-1.0, floor), (1.0, floor), (1.0, 0.0)])
    expect outline.corners[0] == point(0.0, tip)
    expect (outline.heading_into_corner(0.0) is not none) == is_notch
    expect outline.juts_in_between(0.0, 0.0) == is_notch
  }
}

test "a walk meets each side in turn, in either direction" {
  outline = rectangle(2.0, 1.0)
  expect outline.walk(0.5, 1.0) == [Leg { heading: point(1.0, 0.0), end: 2.0 }]
  expect outline.walk(4.0, 2.5).map(leg => leg.end) == [5.0, 0.0, 2.0]
  expect outline.walk(2.0, -1.0).map(leg => leg.end) == [0.0]
  expect outline.walk(0.5, -1.0)
    == [Leg { heading: point(-1.0, 0.0), end: 0.0 }, Leg { heading: point(0.0, 1.0), end: 5.0 }]
}
