import math { pi }
import ./arc
import ./following { follow }
import ./laws
import ./polygon { point }
import ./samples {
  Count, flower, letter_l, outline_of, rectangle, scattered, scene_of, slotted, with_areas,
}
import ./scene_file
import ./solving { Steps, expect_rules_in_every_frame, neighbors_in, outcome_of, settled }

const example: [u8] = embed "../examples/suds.json"

test "a slanting wall across a strip straightens" {
  layout = settled(with_areas(scene_of(rectangle(4.0, 1.0), [(1.0, 0.2), (2.0, 0.8)]), [1.5, 2.5]))
  expect layout.wall_length().is_near(1.0, 1e-9)
  expect (arc.center(layout.cells[0].border) - point(0.75, 0.5)).length() < 1e-5
}

test "a small bubble in a corner becomes a quarter of a disc" {
  area = pi * 0.5 * 0.5 / 4.0
  layout =
    settled(with_areas(scene_of(rectangle(2.0, 2.0), [(0.2, 0.3), (1.0, 1.0)]), [area, 4.0 - area]))
  expect layout.wall_length().is_near(pi * 0.5 / 2.0, 1e-6)
  expect layout.cells[0].pressure.is_near(1.0 / 0.5, 1e-5) and layout.cells[1].pressure == 0.0
}

test "three equal bubbles divide a triangle from its center to the middles of its sides" {
  height = 3.0.sqrt()
  triangle = outline_of([(0.0, 0.0), (2.0, 0.0), (1.0, height)])
  layout = settled(scene_of(triangle, [(0.4, 0.2), (1.5, 0.4), (0.9, 1.2)]))
  expect layout.wall_length().is_near(height, 1e-6)
}

test "centers on a grid settle, though four walls would meet at each junction" {
  centers = List.filled_by(16, i => (F64(i % 4) + 0.5, F64(i / 4) + 0.5))
  expect settled(scene_of(rectangle(4.0, 4.0), centers)).wall_length() < 24.0
}

test "centers on a circle settle, though every wall would meet in the middle" {
  centers = List.filled_by(
    12,
    i => (1.0 + (F64(i) * pi / 6.0).cos() / 2.0, 1.0 + (F64(i) * pi / 6.0).sin() / 2.0),
  )
  _ = settled(scene_of(rectangle(2.0, 2.0), centers))
}

test "any bubbles settle in a convex outline" (
  count: Count,
  is_uneven: Bool,
  is_box: Bool,
  seed: u16,
) {
  outline = if is_box {
    rectangle(3.0, 2.0)
  } else {
    outline_of([(0.0, 0.0), (4.0, 0.0), (1.0, 2.0)])
  }

  // About one first attempt in 600 jams. It has to keep the rules too.
  scene = scattered(outline, count, if is_uneven { 1000.0 } else { 2.0 }, seed)
  first = outcome_of(scene, attempts: 1)
  if first.verdict.is_settled() {
    laws.expect_settled_soap(scene, first)
  } else {
    laws.expect_tiling(scene, first.layout)
    _ = settled(scene, default_attempts)
  }
}

test "the artist's units don't matter" {
  scale = each(1e-9, 1e9)
  plain = settled(scattered(rectangle(3.0, 2.0), 10, 10.0, 1))
  scaled = settled(scattered(rectangle(3.0 * scale, 2.0 * scale), 10, 10.0, 1))
  expect (scaled.wall_length() / scale).is_near(plain.wall_length(), 1e-6)
}

test "a foam that jams is still a tiling, and settles from another start" {
  var jams = 0
  for seed in 0..4 {
    scene = scattered(flower(), 12, 2.0, seed)
    first = outcome_of(scene, attempts: 1)
    laws.expect_tiling(scene, first.layout)
    jams += Int(not first.verdict.is_settled())

    laws.expect_settled(scene, outcome_of(scene))
  }

  expect jams > 0
}

test "a very tight tolerance is met, and one that floats can't meet is owned up to" {
  scene = scattered(rectangle(3.0, 2.0), 12, 10.0, 1)
  tight = outcome_of(Scene { ..scene, tolerance: 1e-13 }, attempts: 1)
  expect tight.verdict.is_settled()
  hopeless = outcome_of(Scene { ..scene, tolerance: 1e-20 }, attempts: 1)
  expect hopeless.verdict.flaws.any(flaw => flaw is :wrong_area(_))
}

test "a layout that's already close keeps every bubble near its center" {
  var scene = scene_file.parse(example)
  first = outcome_of(scene)
  expect first.verdict.is_settled()
  for i, edit bubble in scene.bubbles {
    center = arc.center(first.layout.cells[i].border)
    expect (center - bubble.center).length() < bubble.area.sqrt()
    bubble.center = center
  }

  again = outcome_of(scene)
  expect again.layout.cells.map(cell => cell.neighbors)
    == first.layout.cells.map(cell => cell.neighbors)
}

const creeping: [u8] = embed "../test/creeping.json"

test "a jam that keeps creeping forward is given up on" {
  scene = scene_file.parse(creeping)
  outcome = outcome_of(scene)
  laws.expect_tiling(scene, outcome.layout)
  laws.expect_areas(scene, outcome.layout)
}

test "a small change to one bubble moves the next frame's foam only a little" {
  scene = scattered(rectangle(3.0, 2.0), 150, 3.0, each(0..3))
  first = outcome_of(scene)
  var areas = scene.bubbles.map(bubble => bubble.area)
  areas[0] *= 1.005
  grown = with_areas(scene, areas.map(area => area * 6.0 / areas.sum()))
  next = follow(grown, first)
  laws.expect_settled_soap(grown, next)
  expect next.swaps == 0 and neighbors_in(next) == neighbors_in(first)
  for i, cell in next.layout.cells {
    move = arc.center(cell.border) - arc.center(first.layout.cells[i].border)
    expect move.length() < 0.01 * areas[i].sqrt()
  }
}

test "a settled foam that's asked for the same again doesn't move at all" (
  count: Count,
  is_pinned: Bool,
  seed: u16,
) {
  var scene = scattered(letter_l(), count, 10.0, seed)
  scene.bubbles[0].is_pinned = is_pinned
  first = settle(scene, attempts: 2) else return
  if not first.verdict.is_settled() { return }
  again = follow(scene, first)
  expect again.verdict.is_settled() and again.swaps == 0
  expect again.layout.cells == first.layout.cells and again.layout.walls == first.layout.walls
}

test "every frame keeps the rules for one foam, whether or not the one before settled" (
  shape: u8,
  count: Count,
  is_pinned: Bool,
  seed: u16,
  steps: Steps,
) {
  set_time_limit(120s)
  outline = [rectangle(3.0, 2.0), letter_l(), slotted(), flower()][Int(shape) % 4]
  var scene = scattered(outline, count, 3.0, seed)
  scene.bubbles[0].is_pinned = is_pinned
  expect_rules_in_every_frame(scene, shape % 4 == 0 and not is_pinned, steps)
}

test "a foam follows a slow swell within tolerance, however nearly its total misses" (
  is_overfull: Bool,
  looseness: u8,
  nearness: u8,
  pace: i8,
  seed: u16,
) {
  // The total uses up from none of the tolerance to all but a millionth of it.
  var scene = scattered(rectangle(6.0, 1.0), 2 + Int(seed) % 3, 2.0, seed)
  scene.tolerance = [0.001, 0.01, 0.05][Int(looseness) % 3]
  miss = scene.tolerance * (1.0 - 0.1.powi(Int(nearness) % 7))
  for edit bubble in scene.bubbles {
    bubble.area /= 1.0 + if is_overfull { -miss } else { miss }
  }

  var outcome = outcome_of(scene)
  expect outcome.verdict.flaws == []
  shift = scene.tolerance * F64(pace) / 1000.0
  for _ in 0..10 {
    scene.bubbles[0].area += shift
    scene.bubbles[1].area -= shift
    outcome = follow(scene, outcome)
    expect outcome.verdict.flaws == []
  }
}
