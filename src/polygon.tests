import ./samples { points }

fn letter_l() -> List<Point> {
  points([(0.0, 0.0), (2.0, 0.0), (2.0, 1.0), (1.0, 1.0), (1.0, 2.0), (0.0, 2.0)])
}

test "an L's area and center" {
  expect area(letter_l()) == 3.0
  expect area(letter_l().reversed()) == -3.0
  center = point(7.0, 1.0) + mass(letter_l(), point(7.0, 1.0)).center()
  expect (center - point(5.0 / 6.0, 5.0 / 6.0)).length() < 1e-12
}

test "an L doesn't contain its notch" {
  expect contains(letter_l(), point(0.5, 1.0))
  expect not contains(letter_l(), point(1.5, 1.5))
  expect not contains(letter_l(), point(-1.0, 1.0))
}

test "an L's clearance, and the spots inside it" {
  spots = points([(0.25, 1.0), (0.7, 0.6), (1.5, 1.25)])
  for i, expected in [0.25, 0.5, -0.25] {
    expect clearance(letter_l(), spots[i]).is_near(expected, 1e-12)
  }

  expect spots_inside(letter_l(), 2) == points([(1.0, 0.5), (0.5, 1.5)])
}

test "a polygon that crosses, touches or doubles back on itself isn't simple" {
  expect is_simple(letter_l())
  expect is_simple(points([(0.0, 0.0), (1.0, 0.0), (2.0, 0.0), (3.0, 0.0), (1.0, 1.0)]))
  expect not is_simple(points([(0.0, 0.0), (1.0, 1.0), (1.0, 0.0), (0.0, 1.0)]))
  expect not is_simple(points([(0.0, 0.0), (2.0, 0.0), (2.0, 2.0), (1.0, 0.0), (0.0, 2.0)]))
  expect not is_simple(points([(0.0, 0.0), (2.0, 0.0), (1.0, 0.0), (1.0, 1.0)]))
  expect not is_simple(points([(0.0, 0.0), (1.0, 0.0), (2.0, 0.0)]))
  expect not is_simple([])
}
