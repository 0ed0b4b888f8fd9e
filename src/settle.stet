// Takes a scene all the way to a foam and a verdict on it.
import ./layout { Layout }
import ./relax
import ./scene { Scene }
import ./start
import ./verdict { Verdict }

pub data Outcome { layout: Layout, verdict: Verdict, swaps: Int = 0 }

// Returns none if no way was found to divide the outline among the bubbles.
pub fn settle(scene: Scene) -> Outcome? {
  if scene.bubbles.size == 1 {
    layout = Layout.of_one_bubble(scene.outline)
    return Outcome { layout, verdict: verdict.judge(scene, layout, true) }
  }

  relaxed = relax.relax(scene, try start.first_guess(scene, 0))
  layout = Layout.of(relaxed.foam, scene.filling_areas(), relaxed.pressures)
  Outcome {
    layout,
    verdict: verdict.judge(scene, layout, relaxed.is_at_rest),
    swaps: relaxed.swaps,
  }
}
