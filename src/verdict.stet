// Decides whether a foam may be called settled. It measures the shapes that will be drawn, and
// doesn't take the solver's word for their areas.
import json
import ./arc
import ./layout { Layout }
import ./network { outside }
import ./scene { Scene, is_within_tolerance }

// A pinned bubble's center may be this share of its width from the pin.
const pin_tolerance = 0.01

pub type Flaw = wrong_area(Int) | off_pin(Int) | swap_due(Int, Int) | still_moving

pub type Verdict { pub readonly flaws: List<Flaw> }

pub fn Verdict.is_settled(self) -> Bool { @flaws.is_empty() }

// Lower is better. Wrong areas count first, and then walls that are still moving, which look worse
// than a bubble that's off its pin.
pub fn Verdict.badness(self) -> (Int, Bool, Int) {
  (@flaws.count(flaw => flaw is :wrong_area(_)), @flaws.has(:still_moving), @flaws.size)
}

pub fn judge(scene: Scene, layout: Layout, is_at_rest: Bool) -> Verdict {
  proved require layout.cells.size == scene.bubbles.size

  claim result.is_settled()
    == (is_at_rest
      and layout.swaps_due.is_empty()
      and holds_areas(scene, layout)
      and holds_pins(scene, layout))

  var flaws = List<Flaw>()
  for i, bubble in scene.bubbles {
    area = arc.area(layout.cells[i].border)
    if not is_within_tolerance(area, bubble.area, scene.tolerance) { flaws.push(:wrong_area(i)) }
    if bubble.is_pinned {
      // A NaN fails this test too.
      offset = arc.center(layout.cells[i].border) - bubble.center
      if not offset.length() <= pin_tolerance * bubble.area.sqrt() { flaws.push(:off_pin(i)) }
    }
  }

  for (left, right) in layout.swaps_due { flaws.push(:swap_due(left, right)) }
  if not is_at_rest { flaws.push(:still_moving) }
  Verdict { flaws }
}

pub spec fn holds_areas(scene: Scene, layout: Layout) -> Bool {
  layout.cells.size == scene.bubbles.size and every i, bubble in scene.bubbles {
    (arc.area(layout.cells[i].border) - bubble.area).abs() <= scene.tolerance * bubble.area
  }
}

pub spec fn holds_pins(scene: Scene, layout: Layout) -> Bool {
  layout.cells.size == scene.bubbles.size and every i, bubble in scene.bubbles {
    if bubble.is_pinned {
      (arc.center(layout.cells[i].border) - bubble.center).length() <= 0.01 * bubble.area.sqrt()
    }
  }
}

pub fn Flaw.message(self, scene: Scene) -> Text {
  match self {
    :wrong_area(bubble) => "the area of {name(scene, bubble)} isn't within tolerance"
    :off_pin(bubble) => "{name(scene, bubble)} couldn't be held on its pin"
    :swap_due(left, right) =>
      "the wall between {name(scene, left)} and {name(scene, right)} is still due to be swapped"
    :still_moving => "the walls haven't come to rest"
  }
}

fn name(scene: Scene, region: Int) -> Text {
  if region == outside { "the outline" } else { json.quote(scene.bubbles[region].name) }
}
