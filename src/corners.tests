// Corners that jut in: walls that catch on them, swap over them and jam against them.
// snapping.tests has the square corners that a wall's end snaps around.
import math { pi }
import random
import server/scenarios
import ./laws
import ./main { expect_settled_shot, with_tool }
import ./outline { Outline }
import ./polygon { point }
import ./samples { flower, letter_l, outline_of, scattered, scene_of, slotted, with_areas }
import ./scene { Scene }
import ./scene_file
import ./solving { Steps, expect_rules_in_every_frame, first_flaws, outcome_of, settled }

test "a wall's end catches on a corner that juts in" {
  layout = settled(with_areas(scene_of(letter_l(), [(1.5, 0.5), (0.5, 1.2)]), [1.1, 1.9]))
  [wall] = layout.walls else panic("two bubbles have one wall")
  expect [wall.arc.from, wall.arc.to].has(point(1.0, 1.0))
}

test "a wall's end catches on the tip of a hairline crack" {
  cracked = outline_of([
    (0.0, 0.0),
    (3.0, 0.0),
    (3.0, 3.0),
    (1.5 + 1e-10, 3.0),
    (1.5, 1.0),
    (1.5, 3.0),
    (0.0, 3.0),
  ])
  layout = settled(scene_of(cracked, [(1.0, 1.0), (2.0, 2.0)]))
  [wall] = layout.walls else panic("two bubbles have one wall")
  expect [wall.arc.from, wall.arc.to].has(point(1.5, 1.0))
}

// A script went once around a circle, and its last corner missed the first by a rounding error.
const nearly_closed: [u8] = embed "../test/nearly_closed.json"

test "no wall catches where an outline closes" {
  scene = scene_file.parse(nearly_closed)
  circle = Outline.through(scene.outline.corners[..21]) else panic("it's a simple polygon")
  outcome = outcome_of(scene)
  laws.expect_settled_soap(Scene { ..scene, outline: circle }, outcome)
}

test "bubbles settle in an outline with a curved bay" {
  corners = List.filled_by(60, i => {
    angle = F64(i) * pi / 30.0
    radius = 1.0 + 0.3 * (3.0 * angle).cos()
    (radius * angle.cos(), radius * angle.sin())
  })

  _ = settled(scattered(outline_of(corners), 10, 5.0, each(0..3)))
}

test "bubbles settle on both sides of a slot" {
  _ = settled(scattered(slotted(), 20, 3.0, each(0..3)))
}

test "two walls can leave the tip of a sharp notch side by side" {
  notched = outline_of([
    (0.0, 0.0),
    (3.0, 0.0),
    (3.0, 2.0),
    (1.55, 2.0),
    (1.5, 1.0),
    (1.45, 2.0),
    (0.0, 2.0),
  ])
  scene = with_areas(scene_of(notched, [(0.7, 1.6), (2.3, 1.6), (1.5, 0.5)]), [1.475, 1.475, 3.0])
  outcome = outcome_of(scene)
  laws.expect_settled(scene, outcome)
  expect outcome.layout.wall_length().is_near(3.0, 0.01)
  expect outcome.layout.cells.map(cell => cell.neighbors) == [[2], [2], [0, 1]]
}

test "two walls can rest a hair to either side of a notch's tip" {
  var scene = scattered(flower(), 13, 3.0, 7)
  scene.bubbles[0].is_pinned = true
  expect_rules_in_every_frame(scene, false, [(185, 121), (185, -33), (185, -33)])
}

const over_a_notch = """
  \{"outline": [[0, 0], [145, 0], [150, 100], [155, 0], [300, 0], [300, 200], [0, 200]],
    "fit_areas": true, "frames": 24, "bubbles": [
    \{"name": "a", "area": 2, "center": [240, 80], "keys": [\{"frame": 24, "area": 6}]},
    \{"name": "b", "area": 2, "center": [70, 70]},
    \{"name": "c", "area": 2, "center": [140, 160]}]}
  """

test "two bubbles meet over the tip of a notch" with scenarios {
  with_tool(() => expect_settled_shot(over_a_notch, 24, [(10, `"a" and "b" meet`)]))
}

test "a swap that's due on the tip of a notch is made, however sharp the notch" {
  set_time_limit(120s)

  // These are half the notch's width at its mouth, and at its tip.
  (mouth, tip) = each((1e-5, 0.0), (0.05, 0.0), (0.2, 0.0), (0.05, 0.001))
  outline = outline_of([
    (0.0, 0.0),
    (1.5 - mouth, 0.0),
    (1.5 - tip, 1.0),
    (1.5 + tip, 1.0),
    (1.5 + mouth, 0.0),
    (3.0, 0.0),
    (3.0, 2.0),
    (0.0, 2.0),
  ])
  var rng = random.new(1), settled_shots = 0
  for _ in 0..40 {
    // There's a bubble on each side of the notch, and one beyond its tip.
    var scene = scene_of(outline, [(2.4, 0.6), (0.6, 0.6), (1.5, 1.6)])
    for edit bubble in scene.bubbles { bubble.area *= 1.5.pow(rng.float()) }
    scene = with_areas(scene, scene.filling_areas())
    flaws = first_flaws(scene, 4.0.pow(2.0 * rng.float() - 1.0), 24)

    // The middle of a wall may jam on the tip, but a swap is never what's stuck.
    expect not flaws.any(flaw => flaw is :swap_due(_, _))
    settled_shots += Int(flaws.is_empty())
  }

  expect settled_shots >= 30
}

test "a frame that jams on a notch, with a junction against the outline, is still a tiling" {
  steps: Steps = [(4, 41), (46, 69), (64, -19), (0, 105)]
  expect_rules_in_every_frame(scattered(flower(), 5, 3.0, 2), false, steps)
}

// In each of these, a wall once left the outline by a little. Two of them were called settled.
const grazes = embed "../test/grazes/"

test "no wall grazes the outline, whether or not the foam settles" {
  scene = scene_file.parse(grazes[each(0..3)].1)
  outcome = outcome_of(scene, attempts: each(1..=3))
  laws.expect_tiling(scene, outcome.layout)
}
