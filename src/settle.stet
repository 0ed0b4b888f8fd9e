// Takes a scene all the way to a foam and a verdict on it.
import ./due
import ./foam { holds }
import ./layout { Layout, shows }
import ./relax { Relaxed }
import ./scene { Scene }
import ./start
import ./verdict { Verdict, holds_areas, holds_pins }

pub const default_attempts = 20

pub data Outcome {
  layout: Layout,
  verdict: Verdict,
  swaps: Int = 0,
  relaxed: Relaxed? = none,  // What was laid out. A lone bubble has none.
}

// Relaxing can jam, as when a wall presses on a corner and would cut a bubble in two. So this
// starts again until a foam settles, or else returns the one that came closest. It returns none if
// it found no way to divide the outline among the bubbles.
pub fn settle(scene: Scene, attempts: Int = default_attempts) -> Outcome? {
  claim if result is some(outcome) { is_honest(scene, outcome) }

  // What's laid out is the foam that was just relaxed, and only once it's been checked.
  claim before Layout.of(foam, _, pressures) {
    foam.is_sound()
      and last relax.relax returned relaxed
      and identical(foam, relaxed.foam)
      and identical(pressures, relaxed.pressures)
  }

  // That layout is judged to be at rest only if that foam came to rest.
  claim before verdict.judge(_, layout, is_at_rest) {
    scene.bubbles.size == 1
      or (last relax.relax returned relaxed
        and is_at_rest == relaxed.is_at_rest
        and shows(layout, relaxed.foam))
  }

  if scene.bubbles.size == 1 { return Outcome.of_one_bubble(scene) }

  var best: Outcome? = none
  for attempt in 0..attempts {
    invariant if best is some(earlier) { is_honest(scene, earlier) }

    outcome = Outcome.of(scene, relax.relax(scene, start.first_guess(scene, attempt) else continue))
    if outcome.verdict.is_settled() { return outcome }
    if best is some(earlier) and earlier.verdict.badness() <= outcome.verdict.badness() { continue }
    best = outcome
  }

  best
}

// Takes the foam of one frame on to the next frame's scene, whether or not it had settled.
pub fn follow(scene: Scene, earlier: Outcome) -> Outcome {
  some(relaxed) = earlier.relaxed else return Outcome.of_one_bubble(scene)
  Outcome.of(scene, relax.resume(scene, relaxed))
}

fn Outcome.of_one_bubble(scene: Scene) -> Outcome {
  layout = Layout.of_one_bubble(scene.outline)
  Outcome { layout, verdict: verdict.judge(scene, layout, true) }
}

fn Outcome.of(scene: Scene, take relaxed: Relaxed) -> Outcome {
  if not relaxed.foam.is_sound() { panic("relaxing keeps a foam sound") }
  layout = Layout.of(relaxed.foam, scene.filling_areas(), relaxed.pressures)
  Outcome {
    verdict: verdict.judge(scene, layout, relaxed.is_at_rest),
    layout,
    swaps: relaxed.swaps,
    relaxed,
  }
}

// There's a shape for each bubble, taken from one foam, which is called settled only if it is.
pub spec fn is_honest(scene: Scene, outcome: Outcome) -> Bool {
  layout = outcome.layout
  if layout.cells.size != scene.bubbles.size { return false }
  is_settled = outcome.verdict.is_settled()
  if is_settled
      and not (holds_areas(scene, layout)
        and holds_pins(scene, layout)
        and layout.swaps_due.is_empty()) {
    return false
  }

  some(foam) = outcome.relaxed?.foam else return scene.bubbles.size == 1 and layout.walls.is_empty()
  shows(layout, foam)
    and holds(foam, scene.bubbles.size, scene.outline)
    and (not is_settled or due.none_is_due(foam, scene.filling_areas()))
}
