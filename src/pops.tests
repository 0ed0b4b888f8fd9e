import ./samples { rectangle, scattered, scene_of }
import ./solving { outcome_of }

test "a line lists the pairs that part and then those that meet, in the scene's order" {
  // In a strip, the bubbles go 0 1 2 3 and then 1 3 0 2.
  strip = rectangle(8.0, 1.0)
  var scene = scene_of(strip, [(1.0, 0.5), (3.0, 0.5), (5.0, 0.5), (7.0, 0.5)])
  before = outcome_of(scene)
  after = outcome_of(scene_of(strip, [(5.0, 0.5), (1.0, 0.5), (7.0, 0.5), (3.0, 0.5)]))
  scene.bubbles[0].name = `z"\`
  expect Pops.between(before.layout, after.layout).line(12, scene, after)
    == `frame 12: settled; "z\"\\" and "b1" part; "b1" and "b2" part; "b2" and "b3" part; `
      + `"z\"\\" and "b2" meet; "z\"\\" and "b3" meet; "b1" and "b3" meet`
      + "\n"
  expect Pops.between(after.layout, after.layout).line(1, scene, after) == "frame 1: settled\n"
}

fn has_wall(layout: Layout, pair: Pair) -> Bool {
  layout.walls.any(wall => pair == (wall.left, wall.right) or pair == (wall.right, wall.left))
}

test "the pops are just the pairs that lose their last wall, or gain their first" (seeds: [u8; 2]) {
  before = outcome_of(scattered(rectangle(3.0, 2.0), 7, 3.0, seeds[0])).layout
  after = outcome_of(scattered(rectangle(3.0, 2.0), 7, 3.0, seeds[1])).layout
  pairs = List.filled_by(49, i => (i / 7, i % 7)).filter(pair => pair.0 < pair.1)
  expect Pops.between(before, after) == Pops {
    parted: pairs.filter(pair => has_wall(before, pair) and not has_wall(after, pair)),
    met: pairs.filter(pair => has_wall(after, pair) and not has_wall(before, pair)),
  }
}
