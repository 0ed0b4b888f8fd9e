import ./samples { l_corners, points }

test "an L's area and center" {
  expect area(l_corners()) == 3.0
  expect area(l_corners().reversed()) == -3.0
  center = point(7.0, 1.0) + mass(l_corners(), point(7.0, 1.0)).center()
  expect (center - point(5.0 / 6.0, 5.0 / 6.0)).length() < 1e-12
}

test "an L doesn't contain its notch" {
  expect contains(l_corners(), point(0.5, 1.0))
  expect not contains(l_corners(), point(1.5, 1.5))
  expect not contains(l_corners(), point(-1.0, 1.0))
}

test "an L's clearance, and the spots inside it" {
  spots = points([(0.25, 1.0), (0.7, 0.6), (1.5, 1.25)])
  for i, expected in [0.25, 0.5, -0.25] {
    expect clearance(l_corners(), spots[i]).is_near(expected, 1e-12)
  }

  expect spots_inside(l_corners(), 2) == points([(1.0, 0.5), (0.5, 1.5)])
}

test "a polygon that crosses, touches or doubles back on itself isn't simple" {
  expect is_simple(l_corners())
  expect is_simple(points([(0.0, 0.0), (1.0, 0.0), (2.0, 0.0), (3.0, 0.0), (1.0, 1.0)]))
  expect not is_simple(points([(0.0, 0.0), (1.0, 1.0), (1.0, 0.0), (0.0, 1.0)]))
  expect not is_simple(points([(0.0, 0.0), (2.0, 0.0), (2.0, 2.0), (1.0, 0.0), (0.0, 2.0)]))
  expect not is_simple(points([(0.0, 0.0), (2.0, 0.0), (1.0, 0.0), (1.0, 1.0)]))
  expect not is_simple(points([(0.0, 0.0), (1.0, 0.0), (2.0, 0.0)]))
  expect not is_simple([])
}
