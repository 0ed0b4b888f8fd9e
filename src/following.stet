// Takes a shot's foam on from one frame to the next.
import ./arc
import ./foam { holds }
import ./layout { Layout, shows }
import ./network
import ./outcome { Outcome, is_honest }
import ./relax { Relaxed }
import ./scene { Scene }
import ./verdict

// The smallest share of the way from one frame to the next that's tried as a stage of its own.
const least_stride = 1.0 / 128.0

// Takes the foam of one frame on to the next frame's scene, whether or not it had settled.
pub fn follow(scene: Scene, earlier: Outcome) -> Outcome {
  proved require has_bubbles_of(scene, earlier)
  claim is_honest(scene, result)

  // It never starts afresh. It builds no network, so neighbors change only by swaps.
  claim network.Network.of never called
  claim before relax.resume(_, from) {
    (earlier.relaxed is some(start) and identical(from, start))
      or any relax.resume returned stage { identical(from, stage) }
  }

  // As for a still, what's laid out and judged is the foam that was just relaxed and checked.
  claim before Layout.of(foam, _, pressures) {
    foam.is_sound()
      and last relax.resume returned relaxed
      and identical(foam, relaxed.foam)
      and identical(pressures, relaxed.pressures)
  }

  claim before verdict.judge(judged, layout, is_at_rest) {
    scene.bubbles.size == 1
      or (last relax.resume(given, _) returned relaxed
        and identical(judged, given)
        and is_at_rest == relaxed.is_at_rest
        and shows(layout, relaxed.foam))
  }

  some(relaxed) = earlier.relaxed else return Outcome.of_one_bubble(scene)
  direct = Outcome.of(scene, relax.resume(scene, relaxed))

  // A foam that was already jammed would only jam again at each stage.
  if direct.verdict.is_settled() or not relaxed.is_at_rest { return direct }
  follow_in_stages(scene, earlier.layout, relaxed) else direct
}

// A long leap can jam a foam that would have had time to swap along the way. So this goes there in
// stages, and halves its stride at each one that doesn't settle. It returns none if it gets stuck.
fn follow_in_stages(scene: Scene, from: Layout, take reached: Relaxed) -> Outcome? {
  proved require holds(reached.foam, scene.bubbles.size, scene.outline)
  claim if result is some(outcome) { is_honest(scene, outcome) }

  var done = 0.0, stride = 0.5, swaps = 0
  while stride >= least_stride {
    invariant holds(reached.foam, scene.bubbles.size, scene.outline)

    is_last = done + stride >= 1.0
    stage = if is_last { scene } else { partway(from, scene, done + stride) }
    relaxed = relax.resume(stage, reached)
    outcome = Outcome.of(stage, relaxed)
    if not outcome.verdict.is_settled() {
      stride /= 2.0
      continue
    }

    swaps += outcome.swaps
    if is_last { return Outcome { ..outcome, swaps } }
    (reached, done) = (relaxed, done + stride)
  }

  none
}

// The scene that's a share of the way from where the bubbles are to where they should be. Areas
// change by equal factors, since a small bubble feels a step that a large one wouldn't.
fn partway(from: Layout, to: Scene, share: F64) -> Scene {
  claim result.bubbles.size == to.bubbles.size and identical(result.outline, to.outline)

  var stage = copy to
  for i, edit bubble in stage.bubbles {
    border = from.cells[i].border
    bubble.area = arc.area(border).pow(1.0 - share) * bubble.area.pow(share)
    bubble.center = arc.center(border).mix(bubble.center, share)
  }

  for i, area in stage.filling_areas() { stage.bubbles[i].area = area }
  stage
}

// Whether an outcome's foam has as many bubbles as a scene, in the same outline.
pub spec fn has_bubbles_of(scene: Scene, outcome: Outcome) -> Bool {
  some(relaxed) = outcome.relaxed else return scene.bubbles.size == 1
  holds(relaxed.foam, scene.bubbles.size, scene.outline)
}
