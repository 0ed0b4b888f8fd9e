import ./polygon { Mass, point }

const from_axes: Axes = [point(0.6, 0.8), point(-1.0, 0.0)]
const to_axes: Axes = [point(1.0, 0.0), point(0.0, 1.0)]
const origin = point(0.3, -0.4)

fn sample(bulge: F64) -> Arc { Arc { from: point(1.0, 0.5), to: point(-0.2, 1.4), bulge } }

fn nudged(arc: Arc, unknown: Int, by: F64) -> Arc {
  match unknown {
    0 => Arc { ..arc, bulge: arc.bulge + by }
    1 | 2 => Arc { ..arc, from: arc.from + from_axes[unknown - 1] * by }
    else => Arc { ..arc, to: arc.to + to_axes[unknown - 3] * by }
  }
}

// Compares a jet with finite differences of a plain formula.
fn expect_derivatives(found: Jet, arc: Arc, plain: fn(Arc) -> F64) {
  step = 1e-3
  expect found.value.is_near(plain(arc), 1e-12)
  for i in 0..jet.size {
    (ahead, behind) = (nudged(arc, i, step), nudged(arc, i, -step))
    expect found.slope[i].is_near((plain(ahead) - plain(behind)) / (2.0 * step), 1e-4)
    for j in 0..jet.size {
      change = plain(nudged(ahead, j, step))
        - plain(nudged(ahead, j, -step))
        - plain(nudged(behind, j, step))
        + plain(nudged(behind, j, -step))
      expect found.curvature[i * jet.size + j].is_near(change / (4.0 * step * step), 1e-3)
    }
  }
}

fn expect_mass(found: MovingMass, arc: Arc, plain: fn(Arc) -> Mass) {
  expect_derivatives(found.area, arc, moved => plain(moved).area)
  expect_derivatives(found.moment_x, arc, moved => plain(moved).moment.x)
  expect_derivatives(found.moment_y, arc, moved => plain(moved).moment.y)
}

test "a wall's derivatives match finite differences" {
  arc = sample(each(0.0, 0.015, -0.03, 0.7, -1.8))
  edge = MovingEdge(arc, from_axes, to_axes)
  expect_derivatives(edge.wall_length(), arc, moved => moved.length())
  expect_mass(edge.wall_mass(origin), arc, moved => moved.mass(origin))
}

test "a stretch's derivatives match finite differences" {
  arc = sample(0.0)
  expect_mass(MovingEdge(arc, from_axes, to_axes).stretch_mass(origin), arc, moved => {
    polygon.mass([origin, moved.from, arc.from, origin, arc.to, moved.to], origin)
  })
}
