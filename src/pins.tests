// Pins: held in a still, moved in a shot, and out of reach. looping.tests has pins that go back.
import server/scenarios { CommandResult, run_command, write_file }
import ./arc
import ./following { follow }
import ./laws
import ./main { drawing_of, expect_settled_shot, one_bubble, report_of, saved, sliding, with_tool }
import ./polygon { point }
import ./relax
import ./samples { rectangle, scattered, scene_of, slotted }
import ./scene { Bubble }
import ./settle { default_attempts }
import ./solving { expect_rules_in_every_frame, neighbors_in, outcome_of, settled }

test "pinned bubbles stay where they would otherwise drift from" {
  var scene = scattered(rectangle(3.0, 2.0), 30, 3.0, each(0..3))
  spots = [point(1.0, 0.8), point(2.1, 1.2)]
  for i, spot in spots { scene.bubbles[i].center = spot }
  free = settled(scene)
  expect (arc.center(free.cells[0].border) - spots[0]).length() > 0.02

  for i in 0..2 { scene.bubbles[i].is_pinned = true }
  outcome = outcome_of(scene)
  laws.expect_settled(scene, outcome)
  for i, spot in spots {
    offset = polygon.mass(laws.traced(outcome.layout.cells[i].border), spot).center()
    expect offset.length() < 0.01 * scene.bubbles[i].area.sqrt()
  }
}

test "a pin that asks for the impossible gives way, and the areas still hold" {
  var scene = scene_of(rectangle(4.0, 1.0), [(0.2, 0.5), (3.0, 0.5)])
  scene.bubbles[0].is_pinned = true
  outcome = outcome_of(scene)
  expect outcome.verdict.flaws == [:off_pin(0)]
  laws.expect_tiling(scene, outcome.layout)
  laws.expect_areas(scene, outcome.layout)
}

const pinned_too_near = """
  \{"outline": [[0, 0], [300, 0], [300, 100], [0, 100]], "bubbles": [
    \{"name": "hero", "area": 15000, "center": [20, 50], "pinned": true},
    \{"name": "other", "area": 15000, "center": [225, 50]}]}
  """

test "a still whose pin can't be held is saved in red" with scenarios {
  with_tool(() => {
    expect run_command("- --out still.svg --attempts 2", input: pinned_too_near) == CommandResult {
      exit_code: 1,
      stderr: "foam: not settled: \"hero\" couldn't be held on its pin\n",
    }

    expect saved("still.svg").contains("#c62828")
  })
}

test "a pinned bubble follows its keys, and other files are left alone" with scenarios {
  with_tool(() => {
    for name in ["0002.svg", "0005.svg", "notes"] { write_file("shot/{name}", "old") }
    expect_settled_shot(sliding, 4)
    for i, x in [130.0, 150.0, 170.0, 170.0] {
      expect report_of(i + 1).bubbles[1].center[0].is_near(x, 1.0)
    }

    expect drawing_of(4) == drawing_of(3) and drawing_of(2).starts_with("<svg")
    expect drawing_of(5) == "old" and saved("shot/notes") == "old"
  })
}

const nudged_pin = """
  \{"outline": [[0, 0], [300, 0], [300, 200], [0, 200]], "fit_areas": true, "frames": 24,
    "bubbles": [
    \{"name": "hero", "area": 2, "center": [45, 100], "pinned": true,
      "keys": [\{"frame": 24, "center": [55, 100]}]},
    \{"name": "b", "area": 1, "center": [255, 155]},
    \{"name": "c", "area": 1, "center": [255, 45]},
    \{"name": "d", "area": 3, "center": [150, 100]}]}
  """

test "a pin that moves a little leaves every frame settled" with scenarios {
  with_tool(() => expect_settled_shot(nudged_pin, 24))
}

test "a pin that leaps across the foam in one frame gets there, and every swap is counted" {
  var scene = scattered(rectangle(3.0, 2.0), 60, 2.0, each(0..3))
  scene.bubbles[0] = Bubble { ..scene.bubbles[0], center: point(0.75, 1.0), is_pinned: true }
  first = outcome_of(scene)
  scene.bubbles[0].center.x = 2.25
  expect not relax.resume(scene, first.relaxed else panic("it has walls")).is_at_rest

  next = follow(scene, first)
  laws.expect_settled(scene, next)
  expect (arc.center(next.layout.cells[0].border) - point(2.25, 1.0)).length() < 0.004

  // A swap makes at most one new pair, which is listed from both sides.
  before = neighbors_in(first)
  gains = List.filled_by(60, i => next.layout.cells[i].neighbors.count(b => not before[i].has(b)))
  expect 10 <= gains.sum() <= 2 * next.swaps
}

test "a frame whose pin holds isn't given up on while it's coming to rest" {
  set_time_limit(120s)
  seed = each(0..30)
  var scene = scattered(rectangle(3.0, 2.0), 3 + seed % 6, 3.0, seed)
  home = arc.center(settled(scene, default_attempts).cells[0].border)
  scene.bubbles[0] = Bubble { ..scene.bubbles[0], center: home, is_pinned: true }
  var outcome = outcome_of(scene)

  // The pin creeps toward a side, and pulls ever harder until it gives way.
  stride = point(F64(seed).cos(), F64(seed).sin()) * 0.01
  for _ in 0..60 {
    scene.bubbles[0].center += stride
    outcome = follow(scene, outcome)
    if outcome.verdict.is_settled() { continue }

    // It may be off its pin, or jammed, but more time wouldn't have helped.
    expect not follow(scene, outcome).verdict.is_settled()
    break
  }
}

test "a pinned bubble that's nearly all one wall has its area" {
  var scene = scattered(slotted(), 8, 3.0, 4103)
  scene.bubbles[0].is_pinned = true
  expect_rules_in_every_frame(scene, false, [(0, 72), (122, 107), (122, 105)])
}

test "a foam goes on from a frame whose pin couldn't be held" {
  var scene = scene_of(rectangle(4.0, 1.0), [(1.0, 0.5), (3.0, 0.5)])
  scene.bubbles[0].is_pinned = true
  var impossible = copy scene
  impossible.bubbles[0].center.x = 0.2
  second = follow(impossible, outcome_of(scene))
  expect second.verdict.flaws == [:off_pin(0)]
  laws.expect_settled_soap(scene, follow(scene, second))
}

test "a lone bubble is judged by each frame's pin, from an unsettled first frame on"
    with scenarios {
  lone = one_bubble
    .replace(`"bubbles"`, `"frames": 2, "bubbles"`)
    .replace("0.3]", `0.3], "pinned": true, "keys": [{"frame": 2, "center": [0.667, 0.333]}]`)
  with_tool(() => {
    result = run_command("- --shot shot", input: lone)
    expect result.exit_code == 1 and result.stdout == "frame 1: not settled\nframe 2: settled\n"
  })
}
