// A foam as the artist gets it: plain shapes, with none of the solver's bookkeeping.
import ./arc { Arc }
import ./due
import ./foam { Foam }
import ./network { outside }
import ./outline { Outline }

pub data Cell { border: List<Arc>, pressure: F64, neighbors: List<Int>, touches_outline: Bool }

pub data Wall { arc: Arc, left: Int, right: Int }

pub data Layout {
  cells: List<Cell>,  // There's one for each of the scene's bubbles, in the same order.
  walls: List<Wall>,
  swaps_due: List<(Int, Int)>,  // The regions on the two sides of each edge that has vanished.
}

// Only differences of pressure mean anything, so the lowest is called 0.
pub fn Layout.of(foam: Foam, areas: [F64], pressures: [F64]) -> Layout {
  claim result.cells.size == foam.network.bubble_count()
  claim result.swaps_due.is_empty()
    == every edge in 0..foam.network.edge_count() { not due.is_due(foam, 2 * edge, areas) }

  lowest = pressures.min() else panic("a foam has bubbles")
  cells = List.filled_by(foam.network.bubble_count(), bubble => {
    var beyond = foam.network.border(bubble).map(dart => foam.network.right(dart)).sorted()
    beyond.dedup()
    Cell {
      border: foam.border(bubble),
      pressure: pressures[bubble] - lowest,
      neighbors: beyond.filter(region => region != outside),
      touches_outline: beyond.has(outside),
    }
  })

  var walls = List<Wall>(), swaps_due = List<(Int, Int)>()
  for edge in 0..foam.network.edge_count() {
    invariant swaps_due.is_empty()
      == every done in 0..edge { not due.is_due(foam, 2 * done, areas) }

    (left, right) = (foam.network.left(2 * edge), foam.network.right(2 * edge))
    if foam.network.is_wall(2 * edge) { walls.push(Wall { arc: foam.wall(2 * edge), left, right }) }
    if foam.has_vanished(2 * edge, areas) { swaps_due.push((left, right)) }
  }

  Layout { cells, walls, swaps_due }
}

// A lone bubble fills the outline, and has no walls.
pub fn Layout.of_one_bubble(outline: Outline) -> Layout {
  border = List.filled_by(outline.corners.size, index => outline.side(index))
  cell = Cell { border, pressure: 0.0, neighbors: [], touches_outline: true }
  Layout { cells: [cell], walls: [], swaps_due: [] }
}

pub fn Layout.wall_length(self) -> F64 { @walls.sum(wall => wall.arc.length()) }
