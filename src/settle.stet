// Takes a scene all the way to a foam and a verdict on it.
import ./layout { Layout }
import ./scene { Scene }
import ./start
import ./verdict { Verdict }

pub data Outcome { layout: Layout, verdict: Verdict }

// Returns none if no way was found to divide the outline among the bubbles.
pub fn settle(scene: Scene) -> Outcome? {
  if scene.bubbles.size == 1 {
    layout = Layout.of_one_bubble(scene.outline)
    return Outcome { layout, verdict: verdict.judge(scene, layout, true) }
  }

  foam = try start.first_guess(scene, 0)
  layout = Layout.of(foam, scene.filling_areas(), scene.bubbles.map(_ => 0.0))
  Outcome { layout, verdict: verdict.judge(scene, layout, false) }
}
