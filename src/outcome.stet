// A foam that has been relaxed, laid out and judged: all that's known of a still or of one frame.
import ./due
import ./foam { holds }
import ./layout { Layout, shows }
import ./network { is_unsplit }
import ./relax { Relaxed }
import ./scene { Scene }
import ./verdict { Verdict, holds_areas, holds_pins }

pub data Outcome {
  layout: Layout,
  verdict: Verdict,
  swaps: Int = 0,
  relaxed: Relaxed? = none,  // What was laid out. A lone bubble has none.
}

pub fn Outcome.of(scene: Scene, take relaxed: Relaxed) -> Outcome {
  proved require holds(relaxed.foam, scene.bubbles.size, scene.outline)
  claim is_honest(scene, result)

  if not relaxed.foam.is_sound() { panic("relaxing keeps a foam sound") }
  layout = Layout.of(relaxed.foam, scene.filling_areas(), relaxed.pressures)
  Outcome {
    verdict: verdict.judge(scene, layout, relaxed.is_at_rest),
    layout,
    swaps: relaxed.swaps,
    relaxed,
  }
}

pub fn Outcome.of_one_bubble(scene: Scene) -> Outcome {
  proved require scene.bubbles.size == 1
  claim is_honest(scene, result)

  layout = Layout.of_one_bubble(scene.outline)
  Outcome { layout, verdict: verdict.judge(scene, layout, true) }
}

// There's a shape for each bubble, taken from one foam, which is called settled only if it is.
pub spec fn is_honest(scene: Scene, outcome: Outcome) -> Bool {
  layout = outcome.layout
  if layout.cells.size != scene.bubbles.size { return false }
  is_settled = outcome.verdict.is_settled()
  if is_settled
      and not (holds_areas(scene, layout)
        and holds_pins(scene, layout)
        and layout.swaps_due.is_empty()) {
    return false
  }

  some(foam) = outcome.relaxed?.foam else return scene.bubbles.size == 1 and layout.walls.is_empty()
  shows(layout, foam)
    and is_unsplit(foam.network)
    and holds(foam, scene.bubbles.size, scene.outline)
    and (not is_settled or due.none_is_due(foam, scene.filling_areas()))
}
