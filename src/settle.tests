import math { pi }
import ./arc
import ./laws
import ./polygon { point }
import ./samples { Count, flower, outline_of, rectangle, scattered, scene_of, with_areas }
import ./scene_file
import ./solving { outcome_of, settled }

const example: [u8] = embed "../examples/suds.json"

test "a slanting wall across a strip straightens" {
  layout = settled(with_areas(scene_of(rectangle(4.0, 1.0), [(1.0, 0.2), (2.0, 0.8)]), [1.5, 2.5]))
  expect layout.wall_length().is_near(1.0, 1e-9)
  expect (arc.center(layout.cells[0].border) - point(0.75, 0.5)).length() < 1e-5
}

test "a small bubble in a corner becomes a quarter of a disc" {
  area = pi * 0.5 * 0.5 / 4.0
  layout =
    settled(with_areas(scene_of(rectangle(2.0, 2.0), [(0.2, 0.3), (1.0, 1.0)]), [area, 4.0 - area]))
  expect layout.wall_length().is_near(pi * 0.5 / 2.0, 1e-6)
  expect layout.cells[0].pressure.is_near(1.0 / 0.5, 1e-5) and layout.cells[1].pressure == 0.0
}

test "three equal bubbles divide a triangle from its center to the middles of its sides" {
  height = 3.0.sqrt()
  triangle = outline_of([(0.0, 0.0), (2.0, 0.0), (1.0, height)])
  layout = settled(scene_of(triangle, [(0.4, 0.2), (1.5, 0.4), (0.9, 1.2)]))
  expect layout.wall_length().is_near(height, 1e-6)
}

test "centers on a grid settle, though four walls would meet at each junction" {
  centers = List.filled_by(16, i => (F64(i % 4) + 0.5, F64(i / 4) + 0.5))
  expect settled(scene_of(rectangle(4.0, 4.0), centers)).wall_length() < 24.0
}

test "centers on a circle settle, though every wall would meet in the middle" {
  centers = List.filled_by(
    12,
    i => (1.0 + (F64(i) * pi / 6.0).cos() / 2.0, 1.0 + (F64(i) * pi / 6.0).sin() / 2.0),
  )
  _ = settled(scene_of(rectangle(2.0, 2.0), centers))
}

test "any bubbles settle in a convex outline" (
  count: Count,
  is_uneven: Bool,
  is_box: Bool,
  seed: u16,
) {
  outline = if is_box {
    rectangle(3.0, 2.0)
  } else {
    outline_of([(0.0, 0.0), (4.0, 0.0), (1.0, 2.0)])
  }

  // About one first attempt in 600 jams. It has to keep the rules too.
  scene = scattered(outline, count, if is_uneven { 1000.0 } else { 2.0 }, seed)
  first = outcome_of(scene, attempts: 1)
  if first.verdict.is_settled() {
    laws.expect_settled_soap(scene, first)
  } else {
    laws.expect_tiling(scene, first.layout)
    _ = settled(scene, default_attempts)
  }
}

test "the artist's units don't matter" {
  scale = each(1e-9, 1e9)
  plain = settled(scattered(rectangle(3.0, 2.0), 10, 10.0, 1))
  scaled = settled(scattered(rectangle(3.0 * scale, 2.0 * scale), 10, 10.0, 1))
  expect (scaled.wall_length() / scale).is_near(plain.wall_length(), 1e-6)
}

test "a foam that jams is still a tiling, and settles from another start" {
  var jams = 0
  for seed in 0..4 {
    scene = scattered(flower(), 12, 2.0, seed)
    first = outcome_of(scene, attempts: 1)
    laws.expect_tiling(scene, first.layout)
    jams += Int(not first.verdict.is_settled())

    laws.expect_settled(scene, outcome_of(scene))
  }

  expect jams > 0
}

test "a layout that's already close keeps every bubble near its center" {
  var scene = scene_file.parse(example)
  first = outcome_of(scene)
  expect first.verdict.is_settled()
  for i, edit bubble in scene.bubbles {
    center = arc.center(first.layout.cells[i].border)
    expect (center - bubble.center).length() < bubble.area.sqrt()
    bubble.center = center
  }

  again = outcome_of(scene)
  expect again.layout.cells.map(cell => cell.neighbors)
    == first.layout.cells.map(cell => cell.neighbors)
}

const creeping: [u8] = embed "../test/creeping.json"

test "a jam that keeps creeping forward is given up on" {
  scene = scene_file.parse(creeping)
  outcome = outcome_of(scene)
  laws.expect_tiling(scene, outcome.layout)
  laws.expect_areas(scene, outcome.layout)
}
