import ./laws
import ./samples { Count, flower, letter_l, rectangle, scattered, slotted, with_areas }
import ./settle { settle }
import ./solving { Steps, expect_rules_in_every_frame, neighbors_in, outcome_of }

test "a small change to one bubble moves the next frame's foam only a little" {
  scene = scattered(rectangle(3.0, 2.0), 150, 3.0, each(0..3))
  first = outcome_of(scene)
  var areas = scene.bubbles.map(bubble => bubble.area)
  areas[0] *= 1.005
  grown = with_areas(scene, areas.map(area => area * 6.0 / areas.sum()))
  next = follow(grown, first)
  laws.expect_settled_soap(grown, next)
  expect next.swaps == 0 and neighbors_in(next) == neighbors_in(first)
  for i, cell in next.layout.cells {
    move = arc.center(cell.border) - arc.center(first.layout.cells[i].border)
    expect move.length() < 0.01 * areas[i].sqrt()
  }
}

test "a settled foam that's asked for the same again doesn't move at all" (
  count: Count,
  is_pinned: Bool,
  seed: u16,
) {
  var scene = scattered(letter_l(), count, 10.0, seed)
  scene.bubbles[0].is_pinned = is_pinned
  first = settle(scene, attempts: 2) else return
  if not first.verdict.is_settled() { return }
  again = follow(scene, first)
  expect again.verdict.is_settled() and again.swaps == 0
  expect again.layout.cells == first.layout.cells and again.layout.walls == first.layout.walls
}

test "every frame keeps the rules for one foam, whether or not the one before settled" (
  shape: u8,
  count: Count,
  is_pinned: Bool,
  seed: u16,
  steps: Steps,
) {
  set_time_limit(120s)
  outline = [rectangle(3.0, 2.0), letter_l(), slotted(), flower()][Int(shape) % 4]
  var scene = scattered(outline, count, 3.0, seed)
  scene.bubbles[0].is_pinned = is_pinned
  expect_rules_in_every_frame(scene, shape % 4 == 0 and not is_pinned, steps)
}
