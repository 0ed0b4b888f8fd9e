// Who parted and who met between two frames, so that the artist can find each pop.
import json
import ./layout { Layout }
import ./scene { Scene }
import ./settle { Outcome }

// The bubble that's earlier in the scene comes first.
pub type Pair = (Int, Int)

pub data Pops { parted: List<Pair> = [], met: List<Pair> = [] }

pub fn Pops.between(before: Layout, after: Layout) -> Pops {
  Pops { parted: pairs_only_in(before, after), met: pairs_only_in(after, before) }
}

// The pairs that are neighbors in one layout and not in another, in the scene's order.
fn pairs_only_in(layout: Layout, other: Layout) -> List<Pair> {
  var pairs = List<Pair>()
  for bubble, cell in layout.cells {
    for neighbor in cell.neighbors {
      if bubble < neighbor and not other.cells[bubble].neighbors.has(neighbor) {
        pairs.push((bubble, neighbor))
      }
    }
  }

  pairs
}

// A frame's line on standard output.
pub fn Pops.line(self, frame: Int, scene: Scene, outcome: Outcome) -> Text {
  state = if outcome.verdict.is_settled() { "settled" } else { "not settled" }
  partings = @parted.map(pair => "; {names(scene, pair)} part")
  meetings = @met.map(pair => "; {names(scene, pair)} meet")
  "frame {frame}: {state}{partings.join("")}{meetings.join("")}\n"
}

fn names(scene: Scene, pair: Pair) -> Text {
  "{json.quote(scene.bubbles[pair.0].name)} and {json.quote(scene.bubbles[pair.1].name)}"
}
