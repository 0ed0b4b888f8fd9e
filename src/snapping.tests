// A wall's end snaps around square corners and past steps, but a wall's middle jams on them.
import math { pi }
import random
import server/scenarios { run_command }
import ./following { follow }
import ./laws
import ./main { expect_settled_shot, settled_lines, with_tool }
import ./samples { outline_of, rectangle, scene_of, with_areas }
import ./solving { first_flaws, outcome_of }

test "a wall's end goes around the corner of a box as its bubble swells" {
  // A quarter of a disc reaches the next corner at an area of pi / 4, and then spans the box.
  frames = each(1, 7, 40)
  start = scene_of(rectangle(3.0, 1.0), [(0.2, 0.2), (0.8, 0.5)])
  var outcome = outcome_of(with_areas(start, [0.1, 2.9]))
  expect outcome.layout.wall_length().is_near((0.1 * pi).sqrt(), 1e-6)
  for frame in 1..=frames {
    area = 0.1 + 0.9 * F64(frame) / F64(frames)
    scene = with_areas(start, [area, 3.0 - area])
    outcome = follow(scene, outcome)
    laws.expect_settled_soap(scene, outcome)
  }

  expect outcome.layout.wall_length().is_near(1.0, 1e-6)
}

const spanning = """
  \{"outline": [[0, 0], [300, 0], [300, 100], [0, 100]], "frames": 5, "bubbles": [
    \{"name": "corner", "area": 1000, "center": [20, 20], "keys": [\{"frame": 5, "area": 10000}]},
    \{"name": "rest", "area": 29000, "center": [80, 50], "keys": [\{"frame": 5, "area": 20000}]}]}
  """

test "a bubble that swells out of a corner spans the box, and no line lists its snap"
    with scenarios {
  with_tool(() => expect_settled_shot(spanning, 5))
}

const past_a_step = """
  \{"outline": [[0, 0], [300, 0], [300, 200], [150, 200], [150, 180], [0, 180]], "frames": 100,
    "bubbles": [
    \{"name": "a", "area": 28000, "center": [75, 90], "keys": [\{"frame": 100, "area": 25000}]},
    \{"name": "b", "area": 29000, "center": [225, 100], "keys": [\{"frame": 100, "area": 32000}]}]}
  """

const past_a_small_step = """
  \{"outline": [[0, 0], [300, 0], [300, 199], [299, 199], [299, 200], [0, 200]], "fit_areas": true,
    "frames": 24, "bubbles": [
    \{"name": "a", "area": 1, "center": [180, 190], "keys": [\{"frame": 24, "area": 0.5}]},
    \{"name": "b", "area": 2, "center": [120, 90]},
    \{"name": "c", "area": 4, "center": [140, 170]}]}
  """

test "a wall's end snaps around a square corner beside a step" with scenarios {
  (source, frames) = each((past_a_step, 100), (past_a_small_step, 24))
  with_tool(() => expect_settled_shot(source, frames))
}

// A box that's 3 by 2, whose left half is lower by `height`. Each stair has `pieces` sides in line.
fn stepped(height: F64, stairs: Int, pieces: Int, is_mirrored: Bool) -> Outline {
  var corners: List<(F64, F64)> = [(0.0, 2.0 - height), (0.0, 0.0), (3.0, 0.0), (3.0, 2.0)]
  rise = height / F64(stairs)
  for stair in 0..stairs {
    for piece in 0..=pieces {
      corners.push((1.5 - rise * F64(stair), 2.0 - rise * (F64(stair) + F64(piece) / F64(pieces))))
    }
  }

  outline_of(corners.map(((x, y)) => (x, if is_mirrored { -y } else { y })))
}

test "a straight wall slides past any step, at any pace" {
  set_time_limit(120s)
  var rng = random.new(each(0..60))
  is_mirrored = rng.below(2) == 0
  height = [0.001, 0.01, 0.02, 0.1, 0.2, 0.5, 1.0][rng.below(7)]
  stairs = if height < 0.2 { 1 + rng.below(3) } else { 1 }
  outline = stepped(height, stairs, 1 + rng.below(3), is_mirrored)

  // The wall starts at x = 1.55, and the bubble on its right then gains up to a fifth.
  y = if is_mirrored { -0.5 } else { 0.5 }
  scene = with_areas(scene_of(outline, [(2.3, y), (0.8, y)]), [2.9, outline.area() - 2.9])
  expect first_flaws(scene, 1.1 + 0.1 * rng.float(), 2 + rng.below(100)) == []
}

test "a curved wall's end gets past a small step, at any pace" {
  var rng = random.new(each(0..30))
  step = 0.002 * 10.0.pow(rng.float())
  (x, y) = (3.0 - step, 2.0 - step)
  outline = outline_of([(0.0, 0.0), (3.0, 0.0), (3.0, y), (x, y), (x, 2.0), (0.0, 2.0)])
  scene = with_areas(scene_of(outline, [(1.8, 1.9), (1.2, 0.9), (1.4, 1.7)]), [1.0, 2.0, 4.0])
  expect first_flaws(with_areas(scene, scene.filling_areas()), 0.5, 2 + rng.below(60)) == []
}

test "a wall's end that snaps from one corner into another goes around that too" {
  centers = [(1.12, 1.64), (1.21, 0.3), (2.84, 0.7), (1.23, 0.61)]
  scene = with_areas(scene_of(stepped(0.2, 1, 1, false), centers), [1.64, 1.41, 1.57, 3.62])
  expect first_flaws(with_areas(scene, scene.filling_areas()), 4.4 / 1.64, each(12, 24, 100)) == []
}

test "a wall whose middle presses on a step's corner stays jammed" {
  // This is a quarter of a circle around (3, 0), which meets that corner at an area of 2.55.
  tall = with_areas(scene_of(stepped(1.0, 1, 1, false), [(2.8, 0.2), (2.2, 0.8)]), [0.5, 4.0])
  expect first_flaws(tall, 10.0, 24) == [] and first_flaws(tall, 11.0, 24).has(:still_moving)
}

const onto_a_step = """
  \{"outline": [[0, 0], [300, 0], [300, 200], [150, 200], [150, 100], [0, 100]], "frames": 4,
    "bubbles": [
    \{"name": "corner", "area": 5000, "center": [280, 20], "keys": [\{"frame": 4, "area": 27500}]},
    \{"name": "rest", "area": 40000, "center": [220, 80], "keys": [\{"frame": 4, "area": 17500}]}]}
  """

test "a frame is red if a wall's middle presses on a step" with scenarios {
  with_tool(() => {
    result = run_command("- --shot shot", input: onto_a_step)
    expect result.exit_code == 1 and result.stdout == settled_lines(3) + "frame 4: not settled\n"
    expect result.stderr.ends_with("foam: not settled: 1 of 4 frames\n")
  })
}
