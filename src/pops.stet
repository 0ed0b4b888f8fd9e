// Who parted and who met between two frames, so that the artist can find each pop.
import json
import ./layout { Layout }
import ./outcome { Outcome }
import ./scene { Scene }

// The bubble that's earlier in the scene comes first.
pub type Pair = (Int, Int)

pub data Pops { parted: List<Pair> = [], met: List<Pair> = [] }

pub fn Pops.between(before: Layout, after: Layout) -> Pops {
  claim are_pops(result, before, after)

  Pops { parted: pairs_only_in(before, after), met: pairs_only_in(after, before) }
}

// The pairs that are neighbors in one layout and not in another, in the scene's order.
fn pairs_only_in(layout: Layout, other: Layout) -> List<Pair> {
  claim are_pairs_only_in(result, layout, other)

  var pairs = List<Pair>()
  for bubble, cell in layout.cells {
    // The list so far is just the pairs whose first bubble is done.
    invariant are_in_order(pairs)
    invariant every a: Int, b: Int {
      pairs.has((a, b)) == (a < bubble and is_only_in(layout, other, a, b))
    }

    for at, neighbor in cell.neighbors {
      invariant every a: Int, b: Int {
        pairs.has((a, b))
          == (is_only_in(layout, other, a, b)
            and (a < bubble or (a == bubble and cell.neighbors[..at].has(b))))
      }

      if bubble < neighbor and not other.cells[bubble].neighbors.has(neighbor) {
        prove every i in 0..at { cell.neighbors[i] < neighbor }
        prove if pairs.last() is some((a, b)) { pairs.has((a, b)) and (a, b) < (bubble, neighbor) }
        pairs.push((bubble, neighbor))
      }
    }
  }

  pairs
}

// They list just the changes, each once and in order.
pub spec fn are_pops(pops: Pops, before: Layout, after: Layout) -> Bool {
  are_pairs_only_in(pops.parted, before, after) and are_pairs_only_in(pops.met, after, before)
}

spec fn are_pairs_only_in(pairs: [Pair], layout: Layout, other: Layout) -> Bool {
  are_in_order(pairs)
    and every a: Int, b: Int { pairs.has((a, b)) == is_only_in(layout, other, a, b) }
}

spec fn are_in_order(pairs: [Pair]) -> Bool {
  every i in 1..pairs.size { pairs[i - 1] < pairs[i] }
}

spec fn is_only_in(layout: Layout, other: Layout, a: Int, b: Int) -> Bool {
  a < b and are_neighbors(layout, a, b) and not are_neighbors(other, a, b)
}

spec fn are_neighbors(layout: Layout, a: Int, b: Int) -> Bool {
  layout.cells.get(a) is some(cell) and cell.neighbors.has(b)
}

// A frame's line on standard output.
pub fn Pops.line(self, frame: Int, scene: Scene, outcome: Outcome) -> Text {
  state = if outcome.verdict.is_settled() { "settled" } else { "not settled" }
  partings = @parted.map(pair => "; {names(scene, pair)} part")
  meetings = @met.map(pair => "; {names(scene, pair)} meet")
  "frame {frame}: {state}{partings.join("")}{meetings.join("")}\n"
}

fn names(scene: Scene, pair: Pair) -> Text {
  "{json.quote(scene.bubbles[pair.0].name)} and {json.quote(scene.bubbles[pair.1].name)}"
}
