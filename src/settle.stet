// Settles a scene afresh, for a still or for a shot's first frame.
import ./layout { Layout, shows }
import ./outcome { Outcome, is_honest }
import ./relax
import ./scene { Scene }
import ./start
import ./verdict

pub const default_attempts = 20

// Relaxing can jam, as when a wall presses on a corner and would cut a bubble in two. So this
// starts again until a foam settles, or else returns the one that came closest. It returns none if
// it found no way to divide the outline among the bubbles.
pub fn settle(scene: Scene, attempts: Int = default_attempts) -> Outcome? {
  claim if result is some(outcome) { is_honest(scene, outcome) }

  // What's laid out is the foam that was just relaxed, and only once it's been checked.
  claim before Layout.of(foam, _, pressures) {
    foam.is_sound()
      and last relax.relax returned relaxed
      and identical(foam, relaxed.foam)
      and identical(pressures, relaxed.pressures)
  }

  // That layout is judged to be at rest only if that foam came to rest.
  claim before verdict.judge(_, layout, is_at_rest) {
    scene.bubbles.size == 1
      or (last relax.relax returned relaxed
        and is_at_rest == relaxed.is_at_rest
        and shows(layout, relaxed.foam))
  }

  if scene.bubbles.size == 1 { return Outcome.of_one_bubble(scene) }

  var best: Outcome? = none
  for attempt in 0..attempts {
    // The closest foam so far is as honest as a settled one.
    invariant if best is some(earlier) { is_honest(scene, earlier) }

    outcome = Outcome.of(scene, relax.relax(scene, start.first_guess(scene, attempt) else continue))
    if outcome.verdict.is_settled() { return outcome }
    if best is some(earlier) and earlier.verdict.badness() <= outcome.verdict.badness() { continue }
    best = outcome
  }

  best
}
