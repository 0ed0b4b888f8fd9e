import math { pi }

fn lens(upper: F64, lower: F64) -> List<Arc> {
  (left, right) = (point(2.0, 5.0), point(4.0, 5.0))
  [Arc { from: right, to: left, bulge: upper }, Arc { from: left, to: right, bulge: lower }]
}

test "half a unit circle" {
  half = lens(pi / 2.0, 0.0)
  expect half[0].length().is_near(pi, 1e-12)
  expect half[0].curvature().is_near(1.0, 1e-12)
  expect (half[0].heading() - point(0.0, 1.0)).length() < 1e-12
  expect area(half).is_near(pi / 2.0, 1e-12)
  expect (center(half) - point(3.0, 5.0 + 4.0 / (3.0 * pi))).length() < 1e-12
  expect flatten(half).all(corner => (corner - point(3.0, 5.0)).length().is_near(1.0, 1e-12))
}

test "two arcs of one circle make a disc" {
  bulge = each(0.01, 0.3, 2.0)
  disc = lens(bulge, pi - bulge)
  radius = 1.0 / bulge.sin()
  expect (area(disc) / (pi * radius * radius)).is_near(1.0, 1e-12)
  expect (center(disc) - point(3.0, 5.0 - radius * bulge.cos())).length() < 1e-9
}

test "the series meet the exact formulas" {
  (series, exact) = (unit_segment(shallow_bulge - 1e-15), unit_segment(shallow_bulge))
  expect series.0.is_near(exact.0, 1e-13) and series.1.is_near(exact.1, 1e-12)
}

test "a border that's inside out or pinched isn't one piece" {
  expect encloses_one_piece(lens(0.5, -0.2))
  expect not encloses_one_piece(lens(0.2, -0.5))

  corners = [point(0.0, 0.0), point(4.0, 0.0), point(4.0, 1.0), point(0.0, 1.0)]
  var box = List.filled_by(4, i => Arc { from: corners[i], to: corners[(i + 1) % 4] })
  box[0].bulge = -0.4
  expect encloses_one_piece(box)
  box[0].bulge = -1.0
  expect area(box) > 0.0 and not encloses_one_piece(box)
}
