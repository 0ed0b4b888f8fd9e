import ./polygon { point }

const from_axes: Axes = [point(0.6, 0.8), point(-1.0, 0.0)]
const to_axes: Axes = [point(1.0, 0.0), point(0.0, 1.0)]
const origin = point(0.3, -0.4)

fn sample(bulge: F64) -> Arc { Arc { from: point(1.0, 0.5), to: point(-0.2, 1.4), bulge } }

fn nudged(arc: Arc, unknown: Int, by: F64) -> Arc {
  match unknown {
    0 => Arc { ..arc, bulge: arc.bulge + by }
    1 | 2 => Arc { ..arc, from: arc.from + from_axes[unknown - 1] * by }
    else => Arc { ..arc, to: arc.to + to_axes[unknown - 3] * by }
  }
}

// Compares a jet with finite differences of a plain formula.
fn expect_derivatives(found: Jet, arc: Arc, plain: fn(Arc) -> F64) {
  step = 1e-3
  expect found.value.is_near(plain(arc), 1e-12)
  for i in 0..jet.size {
    (ahead, behind) = (nudged(arc, i, step), nudged(arc, i, -step))
    expect found.slope[i].is_near((plain(ahead) - plain(behind)) / (2.0 * step), 1e-4)
    for j in 0..jet.size {
      change = plain(nudged(ahead, j, step))
        - plain(nudged(ahead, j, -step))
        - plain(nudged(behind, j, step))
        + plain(nudged(behind, j, -step))
      expect found.curvature[i * jet.size + j].is_near(change / (4.0 * step * step), 1e-3)
    }
  }
}

test "a wall's derivatives match finite differences" {
  arc = sample(each(0.0, 0.015, -0.03, 0.7, -1.8))
  edge = MovingEdge(arc, from_axes, to_axes)
  expect_derivatives(edge.wall_length(), arc, moved => moved.length())
  expect_derivatives(edge.wall_area(origin), arc, moved => moved.mass(origin).area)
}

test "a stretch's derivatives match finite differences" {
  arc = sample(0.0)
  expect_derivatives(MovingEdge(arc, from_axes, to_axes).stretch_area(origin), arc, moved => {
    polygon.mass([origin, moved.from, arc.from, origin, arc.to, moved.to], origin).area
  })
}
