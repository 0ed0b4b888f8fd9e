// Ways to run the solver that several modules' tests share.
import ./foam { Foam }
import ./following { follow }
import ./laws
import ./layout { Layout }
import ./outcome { Outcome }
import ./pops
import ./samples { with_areas }
import ./scene { Scene }
import ./settle { default_attempts, settle }
import ./start
import ./verdict

pub fn guess(scene: Scene) -> Foam {
  start.first_guess(scene, 0) else panic("there's no first guess")
}

// The closest foam that was found, whether or not it settled.
pub fn outcome_of(scene: Scene, attempts: Int = default_attempts) -> Outcome {
  settle(scene, attempts) else panic("there's no first guess")
}

// A foam that has to settle, and look like soap. One attempt is the default here, so that a later
// one can't hide a first that went wrong.
pub fn settled(scene: Scene, attempts: Int = 1) -> Layout {
  outcome = outcome_of(scene, attempts)
  laws.expect_settled_soap(scene, outcome)
  outcome.layout
}

pub fn neighbors_in(outcome: Outcome) -> List<List<Int>> {
  outcome.layout.cells.map(cell => cell.neighbors)
}

// Plays a shot in which the first bubble's share grows by a factor, up to its first red frame.
// Returns that frame's flaws, or an empty list if every frame settled.
pub fn first_flaws(start: Scene, swell: F64, frames: Int) -> List<verdict.Flaw> {
  var outcome = outcome_of(start)
  expect outcome.verdict.is_settled()
  for frame in 1..frames {
    var scene = copy start
    scene.bubbles[0].area *= 1.0 + (swell - 1.0) * F64(frame) / F64(frames - 1)
    outcome = follow(with_areas(scene, scene.filling_areas()), outcome)
    if not outcome.verdict.is_settled() { break }
  }

  outcome.verdict.flaws
}

// Each step picks a bubble, and makes it up to four times as large or as small.
pub type Steps = List<(u8, i8)> where it.size <= 6

pub fn expect_rules_in_every_frame(take scene: Scene, is_soap: Bool, steps: Steps) {
  var outcome = settle(scene, attempts: 2) else return
  for (choice, swell) in steps {
    scene.bubbles[Int(choice) % scene.bubbles.size].area *= 4.0.pow(F64(swell) / 128.0)
    scene = with_areas(scene, scene.filling_areas())
    next = follow(scene, outcome)

    // A jam can press a junction so close to the outline that its shape can't show it's inside.
    if next.layout.walls.any(wall => wall.arc.chord() < 1e-9 * scene.outline.perimeter()) {
      expect next.verdict.flaws.any(flaw => flaw is :swap_due(_, _))
      laws.expect_cover(scene, next.layout)
    } else if next.verdict.is_settled() {
      laws.expect_settled(scene, next)
      if is_soap { laws.expect_soap(scene, next.layout) }
    } else {
      laws.expect_tiling(scene, next.layout)
    }

    changes = pops.Pops.between(outcome.layout, next.layout)
    expect max(changes.parted.size, changes.met.size) <= next.swaps
    outcome = next
  }
}
