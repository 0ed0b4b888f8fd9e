// Decides how a loop ends: on its first frame again, or left open for a reason.
import json
import ./arc
import ./layout { Layout, shows }
import ./network { is_unsplit }
import ./outcome { Outcome }
import ./scene { Scene }

// A loop's foam is in place if no bubble has drifted by more than this many of its widths.
const most_drift = 0.1

// Two drifts that are this close are a tie, since a foam at rest is no more exact than that.
const tied_drift = 1e-6

// A loop that closes has the outcome to show as its last frame.
pub type Ending = closed(Outcome) | open(Gap)

// What keeps a foam from being a loop's first again.
pub type Gap = joined_another_way | out_of_place(bubble: Int, widths: F64)

// Takes a loop's first frame, the frame before its last, and the foam that was reached from there.
// The loop stays open if going back would take a jump, or a swap that the foam never made. Its gap
// is then that of the foam that was reached, which is the one that's drawn.
pub fn end_loop(opening: Outcome, earlier: Outcome, reached: Outcome) -> Ending {
  proved require are_comparable(earlier, opening) and are_comparable(reached, opening)
  claim if result is :closed(again) { repeats(again, opening) }

  // It's next to the foam that those swaps reached, or else to the one in the frame before.
  claim if result is :closed(again) {
    (is_smooth_cut(reached.layout, again.layout) and again.swaps == reached.swaps)
      or (is_smooth_cut(earlier.layout, again.layout) and again.swaps == 0)
  }

  gap = gap_of(reached, opening) else return :closed(Outcome { ..opening, swaps: reached.swaps })
  if gap_of(earlier, opening) is none { return :closed(Outcome { ..opening, swaps: 0 }) }
  :open(gap)
}

// Returns none if the foam has come back. If it's only out of place, the gap has the bubble that's
// farthest away, or the earliest of those that tie.
fn gap_of(outcome: Outcome, opening: Outcome) -> Gap? {
  proved require are_comparable(outcome, opening)

  if not are_joined_alike(outcome, opening) { return :joined_another_way }
  drifts = drifts_of(outcome.layout, opening.layout)
  if drifts.all(drift => drift <= most_drift) { return none }

  farthest = drifts.max() else panic("a foam has bubbles")
  bubble = drifts.find_where(drift => drift >= farthest - tied_drift) else panic("one is farthest")
  :out_of_place(bubble, drifts[bubble])
}

fn are_joined_alike(one: Outcome, other: Outcome) -> Bool {
  proved require are_comparable(one, other)
  claim if result { have_same_neighbors(one.layout, other.layout) }

  // A lone bubble has no network.
  (some(ours), some(theirs)) = (one.relaxed, other.relaxed) else return true
  ours.foam.network.is_joined_like(theirs.foam.network)
}

// How far each bubble's center is from where the opening has it, in the widths that it has there.
fn drifts_of(layout: Layout, opening: Layout) -> List<F64> {
  List.filled_by(opening.cells.size, bubble => {
    home = opening.cells[bubble].border
    (arc.center(layout.cells[bubble].border) - arc.center(home)).length() / arc.area(home).sqrt()
  })
}

pub fn Gap.message(self, scene: Scene, last_frame: Int) -> Text {
  match self {
    :joined_another_way => "the walls of frame {last_frame} aren't joined as in frame 1"
    :out_of_place(bubble, widths) => {
      name = json.quote(scene.bubbles[bubble].name)
      "in frame {last_frame} {name} is {widths.to_fixed(2)} widths from its place in frame 1"
    }
  }
}

// Whether an outcome is an earlier one, in all but its count of swaps.
spec fn repeats(again: Outcome, opening: Outcome) -> Bool {
  identical(again, Outcome { ..opening, swaps: again.swaps })
}

// Whether a film can cut from one foam to another with no bubble changing its neighbors, or jumping
// by more than a tenth of its width.
spec fn is_smooth_cut(from: Layout, to: Layout) -> Bool {
  have_same_neighbors(from, to) and every bubble, cell in to.cells {
    jump = arc.center(from.cells[bubble].border) - arc.center(cell.border)
    jump.length() / arc.area(cell.border).sqrt() <= 0.1
  }
}

// Whether each bubble has the same neighbors in both.
spec fn have_same_neighbors(one: Layout, other: Layout) -> Bool {
  one.cells.size == other.cells.size and every bubble, cell in one.cells {
    every neighbor: Int {
      cell.neighbors.has(neighbor) == other.cells[bubble].neighbors.has(neighbor)
    }
  }
}

// Whether two outcomes have as many bubbles, and each shows its own foam.
pub spec fn are_comparable(one: Outcome, other: Outcome) -> Bool {
  one.layout.cells.size == other.layout.cells.size and is_laid_out(one) and is_laid_out(other)
}

spec fn is_laid_out(outcome: Outcome) -> Bool {
  some(foam) = outcome.relaxed?.foam else return outcome.layout.cells.size == 1
  shows(outcome.layout, foam) and is_unsplit(foam.network)
}
