import random
import ./samples { points }

fn lens(upper: F64, lower: F64) -> List<Arc> {
  (left, right) = (point(2.0, 5.0), point(4.0, 5.0))
  [Arc { from: right, to: left, bulge: upper }, Arc { from: left, to: right, bulge: lower }]
}

test "half a unit circle" {
  half = lens(pi / 2.0, 0.0)
  expect half[0].length().is_near(pi, 1e-12)
  expect half[0].curvature().is_near(1.0, 1e-12)
  expect (half[0].heading() - point(0.0, 1.0)).length() < 1e-12
  expect area(half).is_near(pi / 2.0, 1e-12)
  expect (center(half) - point(3.0, 5.0 + 4.0 / (3.0 * pi))).length() < 1e-12
  expect (half[0].point_along(F64(each(0..32)) / 32.0) - point(3.0, 5.0)).length()
    .is_near(1.0, 1e-12)
}

test "two arcs of one circle make a disc" {
  bulge = each(0.01, 0.3, 2.0)
  disc = lens(bulge, pi - bulge)
  radius = 1.0 / bulge.sin()
  expect (area(disc) / (pi * radius * radius)).is_near(1.0, 1e-12)
  expect (center(disc) - point(3.0, 5.0 - radius * bulge.cos())).length() < 1e-9
}

test "the series meet the exact formulas" {
  (series, exact) = (unit_segment(shallow_bulge - 1e-15), unit_segment(shallow_bulge))
  expect series.0.is_near(exact.0, 1e-13) and series.1.is_near(exact.1, 1e-12)
}

test "a border that's inside out or pinched isn't one piece" {
  expect encloses_one_piece(lens(0.5, -0.2))
  expect not encloses_one_piece(lens(0.2, -0.5))

  corners = [point(0.0, 0.0), point(4.0, 0.0), point(4.0, 1.0), point(0.0, 1.0)]
  var box = List.filled_by(4, i => Arc { from: corners[i], to: corners[(i + 1) % 4] })
  box[0].bulge = -0.4
  expect encloses_one_piece(box)
  box[0].bulge = -1.0
  expect area(box) > 0.0 and not encloses_one_piece(box)
}

// A closed chain through these corners, in which the first sides have these bulges.
fn chain(corners: [Point], bulges: [F64]) -> List<Arc> {
  List.filled_by(corners.size, i => {
    Arc { from: corners[i], to: corners[(i + 1) % corners.size], bulge: bulges.get(i) else 0.0 }
  })
}

test "the least graze is caught, in any units" {
  // The bottom side rises by 0.01 in the middle, toward a spike that hangs from the top.
  (tip, is_clear) = each((0.01 + 1e-9, true), (0.01 - 1e-9, false))
  scale = each(1e-90, 1.0, 1e90)
  corners = points([(-1.0, 0.0), (1.0, 0.0), (1.0, 1.0), (0.0, tip), (-1.0, 1.0)])
  expect encloses_one_piece(chain(corners.map(at => at * scale), [-2.0 * 0.01.atan()])) == is_clear
}

test "two sides can't cross again just after their corner" {
  sliver = points([(0.0, 0.0), (1.0, 0.0), (0.5.cos() * 0.02, 0.5.sin() * 0.02)])
  expect encloses_one_piece(chain(sliver, [-0.009]))
  expect not encloses_one_piece(chain(sliver, [-0.01]))
}

test "a border may run straight on, but not touch itself or double back" {
  expect encloses_one_piece(chain(points([(0.0, 0.0), (0.1, 0.3), (0.3, 0.9), (-1.0, 1.0)]), []))
  corners: List<(F64, F64)> = each(
    [(0.0, 0.0), (2.0, 0.0), (2.0, 2.0), (1.0, 0.0), (0.0, 2.0)],
    [(0.0, 0.0), (2.0, 0.0), (1.0, 0.0), (1.0, 1.0)],
    [(0.0, 0.0), (2.0, 0.0), (1.0, 1.0), (2.0, 2.0), (0.0, 2.0), (1.0, 1.0)],
  )
  expect not encloses_one_piece(chain(points(corners), []))
  expect not encloses_one_piece(lens(each(F64.nan(), 2.0 * pi + 0.5), 0.0))
}

test "random borders are judged as polygons that follow them closely are" {
  var rng = random.new(1), whole = 0
  for _ in 0..300 {
    corners = List.filled_by(2 + rng.below(4), _ => point(rng.float(), rng.float()))
    border = chain(corners, corners.map(_ => 3.0 * (2.0 * rng.float() - 1.0).powi(3)))
    close = border.flat_map(side => List.filled_by(400, i => side.point_along(F64(i) / 400.0)))
    expect encloses_one_piece(border) == (polygon.area(close) > 0.0 and polygon.is_simple(close))
    whole += Int(encloses_one_piece(border))
  }

  expect 50 < whole < 250
}
