// Tolerances that are very tight, and totals of area that use nearly all of theirs.
import server/scenarios
import ./following { follow }
import ./main { expect_settled_shot, with_tool }
import ./samples { rectangle, scattered }
import ./scene { Scene }
import ./solving { outcome_of }

test "a very tight tolerance is met, and one that floats can't meet is owned up to" {
  scene = scattered(rectangle(3.0, 2.0), 12, 10.0, 1)
  tight = outcome_of(Scene { ..scene, tolerance: 1e-13 }, attempts: 1)
  expect tight.verdict.is_settled()
  hopeless = outcome_of(Scene { ..scene, tolerance: 1e-20 }, attempts: 1)
  expect hopeless.verdict.flaws.any(flaw => flaw is :wrong_area(_))
}

const barely_filled = """
  \{"outline": [[0, 0], [300, 0], [300, 100], [0, 100]], "frames": 100, "bubbles": [
    \{"name": "a", "area": 15000, "center": [75, 50], "keys": [\{"frame": 100, "area": 15100}]},
    \{"name": "b", "area": 14971, "center": [225, 50], "keys": [\{"frame": 100, "area": 14871}]}]}
  """

test "a slow swell stays settled, though the areas' total is barely within tolerance"
    with scenarios {
  with_tool(() => expect_settled_shot(barely_filled, 100))
}

test "a foam follows a slow swell within tolerance, however nearly its total misses" (
  is_overfull: Bool,
  looseness: u8,
  nearness: u8,
  pace: i8,
  seed: u16,
) {
  // The total uses up from none of the tolerance to all but a millionth of it.
  var scene = scattered(rectangle(6.0, 1.0), 2 + Int(seed) % 3, 2.0, seed)
  scene.tolerance = [0.001, 0.01, 0.05][Int(looseness) % 3]
  miss = scene.tolerance * (1.0 - 0.1.powi(Int(nearness) % 7))
  for edit bubble in scene.bubbles {
    bubble.area /= 1.0 + if is_overfull { -miss } else { miss }
  }

  var outcome = outcome_of(scene)
  expect outcome.verdict.flaws == []
  shift = scene.tolerance * F64(pace) / 1000.0
  for _ in 0..10 {
    scene.bubbles[0].area += shift
    scene.bubbles[1].area -= shift
    outcome = follow(scene, outcome)
    expect outcome.verdict.flaws == []
  }
}
