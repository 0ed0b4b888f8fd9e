// Takes a scene all the way to a foam and a verdict on it.
import ./layout { Layout }
import ./relax
import ./scene { Scene }
import ./start
import ./verdict { Verdict, holds_areas, holds_pins }

pub const default_attempts = 20

pub data Outcome { layout: Layout, verdict: Verdict, swaps: Int = 0 }

// Relaxing can jam, as when a wall presses on a corner and would cut a bubble in two. So this
// starts again until a foam settles, or else returns the one that came closest. It returns none if
// it found no way to divide the outline among the bubbles.
pub fn settle(scene: Scene, attempts: Int = default_attempts) -> Outcome? {
  claim if result is some(outcome) { is_honest(scene, outcome) }

  if scene.bubbles.size == 1 {
    layout = Layout.of_one_bubble(scene.outline)
    return Outcome { layout, verdict: verdict.judge(scene, layout, true) }
  }

  var best: Outcome? = none
  for attempt in 0..attempts {
    relaxed = relax.relax(scene, start.first_guess(scene, attempt) else continue)
    if not relaxed.foam.is_sound() { panic("relaxing keeps a foam sound") }
    layout = Layout.of(relaxed.foam, scene.filling_areas(), relaxed.pressures)
    outcome = Outcome {
      layout,
      verdict: verdict.judge(scene, layout, relaxed.is_at_rest),
      swaps: relaxed.swaps,
    }

    if outcome.verdict.is_settled() { return outcome }
    if best is some(earlier) and earlier.verdict.badness() <= outcome.verdict.badness() { continue }
    best = outcome
  }

  best
}

// There's a shape for each bubble, and the foam is called settled only if it is.
spec fn is_honest(scene: Scene, outcome: Outcome) -> Bool {
  outcome.layout.cells.size == scene.bubbles.size
    and if outcome.verdict.is_settled() {
      holds_areas(scene, outcome.layout)
        and holds_pins(scene, outcome.layout)
        and outcome.layout.swaps_due.is_empty()
    } else {
      true
    }
}
