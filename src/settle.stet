// Takes a scene all the way to a foam and a verdict on it.
import ./arc
import ./due
import ./foam { holds }
import ./layout { Layout, shows }
import ./network { is_unsplit }
import ./relax { Relaxed }
import ./scene { Scene }
import ./start
import ./verdict { Verdict, holds_areas, holds_pins }

pub const default_attempts = 20

// The smallest share of the way from one frame to the next that's tried as a stage of its own.
const least_stride = 1.0 / 128.0

pub data Outcome {
  layout: Layout,
  verdict: Verdict,
  swaps: Int = 0,
  relaxed: Relaxed? = none,  // What was laid out. A lone bubble has none.
}

// Relaxing can jam, as when a wall presses on a corner and would cut a bubble in two. So this
// starts again until a foam settles, or else returns the one that came closest. It returns none if
// it found no way to divide the outline among the bubbles.
pub fn settle(scene: Scene, attempts: Int = default_attempts) -> Outcome? {
  claim if result is some(outcome) { is_honest(scene, outcome) }

  // What's laid out is the foam that was just relaxed, and only once it's been checked.
  claim before Layout.of(foam, _, pressures) {
    foam.is_sound()
      and last relax.relax returned relaxed
      and identical(foam, relaxed.foam)
      and identical(pressures, relaxed.pressures)
  }

  // That layout is judged to be at rest only if that foam came to rest.
  claim before verdict.judge(_, layout, is_at_rest) {
    scene.bubbles.size == 1
      or (last relax.relax returned relaxed
        and is_at_rest == relaxed.is_at_rest
        and shows(layout, relaxed.foam))
  }

  if scene.bubbles.size == 1 { return Outcome.of_one_bubble(scene) }

  var best: Outcome? = none
  for attempt in 0..attempts {
    // The closest foam so far is as honest as a settled one.
    invariant if best is some(earlier) { is_honest(scene, earlier) }

    outcome = Outcome.of(scene, relax.relax(scene, start.first_guess(scene, attempt) else continue))
    if outcome.verdict.is_settled() { return outcome }
    if best is some(earlier) and earlier.verdict.badness() <= outcome.verdict.badness() { continue }
    best = outcome
  }

  best
}

// Takes the foam of one frame on to the next frame's scene, whether or not it had settled.
pub fn follow(scene: Scene, earlier: Outcome) -> Outcome {
  proved require has_bubbles_of(scene, earlier)
  claim is_honest(scene, result)

  // It never starts afresh. It builds no network, so neighbors change only by swaps.
  claim network.Network.of never called
  claim before relax.resume(_, from) {
    (earlier.relaxed is some(start) and identical(from, start))
      or any relax.resume returned stage { identical(from, stage) }
  }

  // As in `settle`, what's laid out and judged is the foam that was just relaxed and checked.
  claim before Layout.of(foam, _, pressures) {
    foam.is_sound()
      and last relax.resume returned relaxed
      and identical(foam, relaxed.foam)
      and identical(pressures, relaxed.pressures)
  }

  claim before verdict.judge(judged, layout, is_at_rest) {
    scene.bubbles.size == 1
      or (last relax.resume(given, _) returned relaxed
        and identical(judged, given)
        and is_at_rest == relaxed.is_at_rest
        and shows(layout, relaxed.foam))
  }

  some(relaxed) = earlier.relaxed else return Outcome.of_one_bubble(scene)
  direct = Outcome.of(scene, relax.resume(scene, relaxed))

  // A foam that was already jammed would only jam again at each stage.
  if direct.verdict.is_settled() or not relaxed.is_at_rest { return direct }
  follow_in_stages(scene, earlier.layout, relaxed) else direct
}

// A long leap can jam a foam that would have had time to swap along the way. So this goes there in
// stages, and halves its stride at each one that doesn't settle. It returns none if it gets stuck.
fn follow_in_stages(scene: Scene, from: Layout, take reached: Relaxed) -> Outcome? {
  proved require holds(reached.foam, scene.bubbles.size, scene.outline)
  claim if result is some(outcome) { is_honest(scene, outcome) }

  var done = 0.0, stride = 0.5, swaps = 0
  while stride >= least_stride {
    invariant holds(reached.foam, scene.bubbles.size, scene.outline)

    is_last = done + stride >= 1.0
    stage = if is_last { scene } else { partway(from, scene, done + stride) }
    relaxed = relax.resume(stage, reached)
    outcome = Outcome.of(stage, relaxed)
    if not outcome.verdict.is_settled() {
      stride /= 2.0
      continue
    }

    swaps += outcome.swaps
    if is_last { return Outcome { ..outcome, swaps } }
    (reached, done) = (relaxed, done + stride)
  }

  none
}

// The scene that's a share of the way from where the bubbles are to where they should be. Areas
// change by equal factors, since a small bubble feels a step that a large one wouldn't.
fn partway(from: Layout, to: Scene, share: F64) -> Scene {
  claim result.bubbles.size == to.bubbles.size and identical(result.outline, to.outline)

  var stage = copy to
  for i, edit bubble in stage.bubbles {
    border = from.cells[i].border
    bubble.area = arc.area(border).pow(1.0 - share) * bubble.area.pow(share)
    bubble.center = arc.center(border).mix(bubble.center, share)
  }

  for i, area in stage.filling_areas() { stage.bubbles[i].area = area }
  stage
}

fn Outcome.of_one_bubble(scene: Scene) -> Outcome {
  proved require scene.bubbles.size == 1
  claim is_honest(scene, result)

  layout = Layout.of_one_bubble(scene.outline)
  Outcome { layout, verdict: verdict.judge(scene, layout, true) }
}

fn Outcome.of(scene: Scene, take relaxed: Relaxed) -> Outcome {
  proved require holds(relaxed.foam, scene.bubbles.size, scene.outline)
  claim is_honest(scene, result)

  if not relaxed.foam.is_sound() { panic("relaxing keeps a foam sound") }
  layout = Layout.of(relaxed.foam, scene.filling_areas(), relaxed.pressures)
  Outcome {
    verdict: verdict.judge(scene, layout, relaxed.is_at_rest),
    layout,
    swaps: relaxed.swaps,
    relaxed,
  }
}

// Whether an outcome's foam has as many bubbles as a scene, in the same outline.
pub spec fn has_bubbles_of(scene: Scene, outcome: Outcome) -> Bool {
  some(relaxed) = outcome.relaxed else return scene.bubbles.size == 1
  holds(relaxed.foam, scene.bubbles.size, scene.outline)
}

// There's a shape for each bubble, taken from one foam, which is called settled only if it is.
pub spec fn is_honest(scene: Scene, outcome: Outcome) -> Bool {
  layout = outcome.layout
  if layout.cells.size != scene.bubbles.size { return false }
  is_settled = outcome.verdict.is_settled()
  if is_settled
      and not (holds_areas(scene, layout)
        and holds_pins(scene, layout)
        and layout.swaps_due.is_empty()) {
    return false
  }

  some(foam) = outcome.relaxed?.foam else return scene.bubbles.size == 1 and layout.walls.is_empty()
  shows(layout, foam)
    and is_unsplit(foam.network)
    and holds(foam, scene.bubbles.size, scene.outline)
    and (not is_settled or due.none_is_due(foam, scene.filling_areas()))
}
