// Takes a scene all the way to a foam and a verdict on it.
import ./arc
import ./due
import ./foam { holds }
import ./layout { Layout, shows }
import ./network { is_unsplit }
import ./relax { Relaxed }
import ./scene { Scene }
import ./start
import ./verdict { Verdict, holds_areas, holds_pins }

pub const default_attempts = 20

// The smallest share of the way from one frame to the next that's tried as a stage of its own.
const least_stride = 1.0 / 128.0

// A loop's foam is in place if no bubble has drifted by more than this many of its widths.
const most_drift = 0.1

// Two drifts that are this close are a tie, since a foam at rest is no more exact than that.
const tied_drift = 1e-6

pub data Outcome {
  layout: Layout,
  verdict: Verdict,
  swaps: Int = 0,
  relaxed: Relaxed? = none,  // What was laid out. A lone bubble has none.
}

// Relaxing can jam, as when a wall presses on a corner and would cut a bubble in two. So this
// starts again until a foam settles, or else returns the one that came closest. It returns none if
// it found no way to divide the outline among the bubbles.
pub fn settle(scene: Scene, attempts: Int = default_attempts) -> Outcome? {
  claim if result is some(outcome) { is_honest(scene, outcome) }

  // What's laid out is the foam that was just relaxed, and only once it's been checked.
  claim before Layout.of(foam, _, pressures) {
    foam.is_sound()
      and last relax.relax returned relaxed
      and identical(foam, relaxed.foam)
      and identical(pressures, relaxed.pressures)
  }

  // That layout is judged to be at rest only if that foam came to rest.
  claim before verdict.judge(_, layout, is_at_rest) {
    scene.bubbles.size == 1
      or (last relax.relax returned relaxed
        and is_at_rest == relaxed.is_at_rest
        and shows(layout, relaxed.foam))
  }

  if scene.bubbles.size == 1 { return Outcome.of_one_bubble(scene) }

  var best: Outcome? = none
  for attempt in 0..attempts {
    // The closest foam so far is as honest as a settled one.
    invariant if best is some(earlier) { is_honest(scene, earlier) }

    outcome = Outcome.of(scene, relax.relax(scene, start.first_guess(scene, attempt) else continue))
    if outcome.verdict.is_settled() { return outcome }
    if best is some(earlier) and earlier.verdict.badness() <= outcome.verdict.badness() { continue }
    best = outcome
  }

  best
}

// Takes the foam of one frame on to the next frame's scene, whether or not it had settled.
pub fn follow(scene: Scene, earlier: Outcome) -> Outcome {
  proved require has_bubbles_of(scene, earlier)
  claim is_honest(scene, result)

  // It never starts afresh. It builds no network, so neighbors change only by swaps.
  claim network.Network.of never called
  claim before relax.resume(_, from) {
    (earlier.relaxed is some(start) and identical(from, start))
      or any relax.resume returned stage { identical(from, stage) }
  }

  // As in `settle`, what's laid out and judged is the foam that was just relaxed and checked.
  claim before Layout.of(foam, _, pressures) {
    foam.is_sound()
      and last relax.resume returned relaxed
      and identical(foam, relaxed.foam)
      and identical(pressures, relaxed.pressures)
  }

  claim before verdict.judge(judged, layout, is_at_rest) {
    scene.bubbles.size == 1
      or (last relax.resume(given, _) returned relaxed
        and identical(judged, given)
        and is_at_rest == relaxed.is_at_rest
        and shows(layout, relaxed.foam))
  }

  some(relaxed) = earlier.relaxed else return Outcome.of_one_bubble(scene)
  direct = Outcome.of(scene, relax.resume(scene, relaxed))

  // A foam that was already jammed would only jam again at each stage.
  if direct.verdict.is_settled() or not relaxed.is_at_rest { return direct }
  follow_in_stages(scene, earlier.layout, relaxed) else direct
}

// A long leap can jam a foam that would have had time to swap along the way. So this goes there in
// stages, and halves its stride at each one that doesn't settle. It returns none if it gets stuck.
fn follow_in_stages(scene: Scene, from: Layout, take reached: Relaxed) -> Outcome? {
  proved require holds(reached.foam, scene.bubbles.size, scene.outline)
  claim if result is some(outcome) { is_honest(scene, outcome) }

  var done = 0.0, stride = 0.5, swaps = 0
  while stride >= least_stride {
    invariant holds(reached.foam, scene.bubbles.size, scene.outline)

    is_last = done + stride >= 1.0
    stage = if is_last { scene } else { partway(from, scene, done + stride) }
    relaxed = relax.resume(stage, reached)
    outcome = Outcome.of(stage, relaxed)
    if not outcome.verdict.is_settled() {
      stride /= 2.0
      continue
    }

    swaps += outcome.swaps
    if is_last { return Outcome { ..outcome, swaps } }
    (reached, done) = (relaxed, done + stride)
  }

  none
}

// Ends a loop on its first frame again, given the frame before its last and the foam that was
// reached from there. It returns none if that would take a jump, or a swap that the foam never
// made.
pub fn close_loop(opening: Outcome, earlier: Outcome, reached: Outcome) -> Outcome? {
  proved require are_comparable(earlier, opening) and are_comparable(reached, opening)
  claim if result is some(again) { repeats(again, opening) }

  // It's next to the foam that those swaps reached, or else to the one in the frame before.
  claim if result is some(again) {
    (is_smooth_cut(reached.layout, again.layout) and again.swaps == reached.swaps)
      or (is_smooth_cut(earlier.layout, again.layout) and again.swaps == 0)
  }

  if reached.is_back_to(opening) { return Outcome { ..opening, swaps: reached.swaps } }
  if earlier.is_back_to(opening) { return Outcome { ..opening, swaps: 0 } }
  none
}

pub data Stray { bubble: Int, widths: F64 }

// The bubble that's farthest from its place in a loop's first frame, or the earliest of those that
// tie. It returns none if the foam is joined another way.
pub fn farthest_stray(opening: Outcome, reached: Outcome) -> Stray? {
  proved require are_comparable(reached, opening)

  if not reached.is_joined_like(opening) { return none }
  drifts = reached.drifts_from(opening)
  farthest = drifts.max() else panic("a foam has bubbles")
  bubble = drifts.find_where(drift => drift >= farthest - tied_drift) else panic("one is farthest")
  Stray { bubble, widths: drifts[bubble] }
}

fn Outcome.is_back_to(self, opening: Outcome) -> Bool {
  proved require are_comparable(self, opening)

  @is_joined_like(opening) and @drifts_from(opening).all(drift => drift <= most_drift)
}

// How far each bubble's center is from where the opening has it, in the widths that it has there.
fn Outcome.drifts_from(self, opening: Outcome) -> List<F64> {
  List.filled_by(opening.layout.cells.size, bubble => {
    home = opening.layout.cells[bubble].border
    (arc.center(@layout.cells[bubble].border) - arc.center(home)).length() / arc.area(home).sqrt()
  })
}

fn Outcome.is_joined_like(self, other: Outcome) -> Bool {
  proved require are_comparable(self, other)
  claim if result { have_same_neighbors(@layout, other.layout) }

  (some(ours), some(theirs)) = (@relaxed, other.relaxed) else return true  // It's a lone bubble.
  ours.foam.network.is_joined_like(theirs.foam.network)
}

// The scene that's a share of the way from where the bubbles are to where they should be. Areas
// change by equal factors, since a small bubble feels a step that a large one wouldn't.
fn partway(from: Layout, to: Scene, share: F64) -> Scene {
  claim result.bubbles.size == to.bubbles.size and identical(result.outline, to.outline)

  var stage = copy to
  for i, edit bubble in stage.bubbles {
    border = from.cells[i].border
    bubble.area = arc.area(border).pow(1.0 - share) * bubble.area.pow(share)
    bubble.center = arc.center(border).mix(bubble.center, share)
  }

  for i, area in stage.filling_areas() { stage.bubbles[i].area = area }
  stage
}

fn Outcome.of_one_bubble(scene: Scene) -> Outcome {
  proved require scene.bubbles.size == 1
  claim is_honest(scene, result)

  layout = Layout.of_one_bubble(scene.outline)
  Outcome { layout, verdict: verdict.judge(scene, layout, true) }
}

fn Outcome.of(scene: Scene, take relaxed: Relaxed) -> Outcome {
  proved require holds(relaxed.foam, scene.bubbles.size, scene.outline)
  claim is_honest(scene, result)

  if not relaxed.foam.is_sound() { panic("relaxing keeps a foam sound") }
  layout = Layout.of(relaxed.foam, scene.filling_areas(), relaxed.pressures)
  Outcome {
    verdict: verdict.judge(scene, layout, relaxed.is_at_rest),
    layout,
    swaps: relaxed.swaps,
    relaxed,
  }
}

// Whether an outcome is an earlier one, in all but its count of swaps.
spec fn repeats(again: Outcome, opening: Outcome) -> Bool {
  identical(again, Outcome { ..opening, swaps: again.swaps })
}

// Whether a film can cut from one foam to another with no bubble changing its neighbors, or jumping
// by more than a tenth of its width.
spec fn is_smooth_cut(from: Layout, to: Layout) -> Bool {
  have_same_neighbors(from, to) and every bubble, cell in to.cells {
    jump = arc.center(from.cells[bubble].border) - arc.center(cell.border)
    jump.length() / arc.area(cell.border).sqrt() <= 0.1
  }
}

// Whether each bubble has the same neighbors in both.
spec fn have_same_neighbors(one: Layout, other: Layout) -> Bool {
  one.cells.size == other.cells.size and every bubble, cell in one.cells {
    every neighbor: Int {
      cell.neighbors.has(neighbor) == other.cells[bubble].neighbors.has(neighbor)
    }
  }
}

// Whether two outcomes have as many bubbles, and each shows its own foam.
pub spec fn are_comparable(one: Outcome, other: Outcome) -> Bool {
  one.layout.cells.size == other.layout.cells.size and is_laid_out(one) and is_laid_out(other)
}

spec fn is_laid_out(outcome: Outcome) -> Bool {
  some(foam) = outcome.relaxed?.foam else return outcome.layout.cells.size == 1
  shows(outcome.layout, foam) and is_unsplit(foam.network)
}

// Whether an outcome's foam has as many bubbles as a scene, in the same outline.
pub spec fn has_bubbles_of(scene: Scene, outcome: Outcome) -> Bool {
  some(relaxed) = outcome.relaxed else return scene.bubbles.size == 1
  holds(relaxed.foam, scene.bubbles.size, scene.outline)
}

// There's a shape for each bubble, taken from one foam, which is called settled only if it is.
pub spec fn is_honest(scene: Scene, outcome: Outcome) -> Bool {
  layout = outcome.layout
  if layout.cells.size != scene.bubbles.size { return false }
  is_settled = outcome.verdict.is_settled()
  if is_settled
      and not (holds_areas(scene, layout)
        and holds_pins(scene, layout)
        and layout.swaps_due.is_empty()) {
    return false
  }

  some(foam) = outcome.relaxed?.foam else return scene.bubbles.size == 1 and layout.walls.is_empty()
  shows(layout, foam)
    and is_unsplit(foam.network)
    and holds(foam, scene.bubbles.size, scene.outline)
    and (not is_settled or due.none_is_due(foam, scene.filling_areas()))
}
