// A foam as the artist gets it: plain shapes, with none of the solver's bookkeeping.
part proofs/layout

import ./arc { Arc }
import ./due
import ./foam { Foam, arc_of, arcs_along }
import ./network { adjoins, is_on_outline, is_unsplit, outside }
import ./outline { Outline }
import ./polygon { Point }

pub data Cell { border: List<Arc>, pressure: F64, neighbors: List<Int>, touches_outline: Bool }

// The arc runs from the junction `from` to the junction `to`.
pub data Wall { arc: Arc, left: Int, right: Int, from: Int, to: Int }

pub data Junction { at: Point, is_on_outline: Bool }

pub type Layout {
  // There's one for each of the scene's bubbles, in the same order.
  pub readonly cells: List<Cell>,
  pub readonly walls: List<Wall>,
  pub readonly junctions: List<Junction>,
  // The regions on the two sides of each edge that has vanished.
  pub readonly swaps_due: List<(Int, Int)>,
}
  claim meet_in_threes(@walls, @junctions)
  claim neighbors_share_walls(@cells, @walls)
  claim borders_follow_walls(@cells, @walls)

// Each wall ends exactly on two junctions. Three walls end on each junction, or one if it's on the
// outline.
pub spec fn meet_in_threes(walls: [Wall], junctions: [Junction]) -> Bool {
  (every wall in walls {
    wall.from != wall.to
      and junctions.get(wall.from) is some(from)
      and identical(wall.arc.from, from.at)
      and junctions.get(wall.to) is some(to)
      and identical(wall.arc.to, to.at)
  })
    and every j, junction in junctions {
      walls.count(wall => wall.from == j or wall.to == j)
        == if junction.is_on_outline { 1 } else { 3 }
    }
}

// A bubble's neighbors are just those that it shares a wall with, each once and in order.
pub spec fn neighbors_share_walls(cells: [Cell], walls: [Wall]) -> Bool {
  every bubble, cell in cells {
    (every i in 1..cell.neighbors.size { cell.neighbors[i - 1] < cell.neighbors[i] })
      and every other: Int {
        cell.neighbors.has(other) == any wall in walls { separates(wall, bubble, other) }
      }
  }
}

spec fn separates(wall: Wall, bubble: Int, other: Int) -> Bool {
  (wall.left == bubble and wall.right == other) or (wall.left == other and wall.right == bubble)
}

// Each wall is part of the shapes of the two bubbles that it names.
pub spec fn borders_follow_walls(cells: [Cell], walls: [Wall]) -> Bool {
  every wall in walls {
    wall.left != wall.right
      and cells.get(wall.left) is some(left)
      and has_side(left.border, wall.arc)
      and cells.get(wall.right) is some(right)
      and has_side(right.border, wall.arc.reversed())
  }
}

spec fn has_side(border: [Arc], arc: Arc) -> Bool {
  any side in border { identical(side, arc) }
}

// Whether a cell is this bubble's, with the arcs all around its border.
pub spec fn is_cell_of(foam: Foam, bubble: Int, cell: Cell) -> Bool {
  0 <= bubble < foam.network.bubble_count()
    and identical(cell.border, foam.network.border(bubble).flat_map(dart => arcs_along(foam, dart)))
    and cell.touches_outline == adjoins(foam.network, bubble, outside)
    and (every i in 1..cell.neighbors.size { cell.neighbors[i - 1] < cell.neighbors[i] })
    and every other: Int {
      cell.neighbors.has(other) == (other != outside and adjoins(foam.network, bubble, other))
    }
}

fn cell_of(foam: Foam, bubble: Int, pressure: F64) -> Cell {
  proved require is_unsplit(foam.network)
  claim is_cell_of(foam, bubble, result) and identical(result.pressure, pressure)

  beyond = foam.network.beyond(bubble)
  Cell {
    border: foam.border(bubble),
    pressure,
    neighbors: beyond.filter(region => region != outside),
    touches_outline: beyond.has(outside),
  }
}

// Whether a wall is the one along this dart.
pub spec fn is_wall_at(foam: Foam, dart: Int, wall: Wall) -> Bool {
  network = foam.network
  arc_of(foam, dart) is some(arc)
    and identical(wall.arc, arc)
    and network.is_wall(dart)
    and wall.left == network.left(dart)
    and wall.right == network.right(dart)
    and wall.from == network.start(dart)
    and wall.to == network.end(dart)
}

// These are all of the foam's walls, and no others.
pub spec fn are_walls_of(foam: Foam, walls: [Wall]) -> Bool {
  edge_count = foam.network.edge_count()
  (every wall in walls {
    any edge in 0..edge_count { is_wall_at(foam, 2 * edge, wall) }
  })
    and every edge in 0..edge_count {
      if foam.network.is_wall(2 * edge) {
        any wall in walls { is_wall_at(foam, 2 * edge, wall) }
      }
    }
}

fn walls_of(foam: Foam) -> List<Wall> {
  claim are_walls_of(foam, result)
  claim every j in 0..foam.network.junction_count() {
    result.count(wall => wall.from == j or wall.to == j)
      == network.walls_at(foam.network, j, foam.network.edge_count())
  }

  var walls = List<Wall>()
  for edge in 0..foam.network.edge_count() {
    invariant every j in 0..foam.network.junction_count() {
      walls.count(wall => wall.from == j or wall.to == j) == network.walls_at(foam.network, j, edge)
    }

    dart = 2 * edge
    if not foam.network.is_wall(dart) { continue }
    walls.push(Wall {
      arc: foam.wall(dart),
      left: foam.network.left(dart),
      right: foam.network.right(dart),
      from: foam.network.start(dart),
      to: foam.network.end(dart),
    })
  }

  walls
}

fn junction_of(foam: Foam, junction: Int) -> Junction {
  claim foam.places.get(junction) is some(place) and identical(result.at, place.at)
  claim result.is_on_outline == is_on_outline(foam.network, junction)

  Junction {
    at: foam.places[junction].at,
    is_on_outline: foam.network.darts_at(junction).any(dart => foam.network.left(dart) == outside),
  }
}

fn swaps_due_in(foam: Foam, areas: [F64]) -> List<(Int, Int)> {
  claim result.is_empty() == due.none_is_due(foam, areas)

  var sides = List<(Int, Int)>()
  for edge in 0..foam.network.edge_count() {
    invariant sides.is_empty() == every done in 0..edge { not due.is_due(foam, 2 * done, areas) }

    if foam.has_vanished(2 * edge, areas) {
      sides.push((foam.network.left(2 * edge), foam.network.right(2 * edge)))
    }
  }

  sides
}

// Whether a layout has all of a foam's bubbles, walls and junctions, and nothing else.
pub spec fn shows(layout: Layout, foam: Foam) -> Bool {
  layout.cells.size == foam.network.bubble_count()
    and layout.junctions.size == foam.network.junction_count()
    and are_walls_of(foam, layout.walls)
    and (every bubble, cell in layout.cells { is_cell_of(foam, bubble, cell) })
    and every j, junction in layout.junctions {
      junction.is_on_outline == is_on_outline(foam.network, j)
    }
}

// Only differences of pressure mean anything, so the lowest is called 0.
pub fn Layout.of(foam: Foam, areas: [F64], pressures: [F64]) -> Layout {
  proved require is_unsplit(foam.network)
  claim shows(result, foam)
  claim result.swaps_due.is_empty() == due.none_is_due(foam, areas)
  claim every bubble, cell in result.cells {
    pressures.min() is some(least) and identical(cell.pressure, pressures[bubble] - least)
  }

  lowest = pressures.min() else panic("a foam has bubbles")
  cells = List.filled_by(
    foam.network.bubble_count(),
    bubble => cell_of(foam, bubble, pressures[bubble] - lowest),
  )
  walls = walls_of(foam)
  proof cells_match_walls(foam, cells, walls)
  junctions = List.filled_by(foam.network.junction_count(), j => junction_of(foam, j))
  prove every j in 0..junctions.size {
    network.walls_at(foam.network, j, foam.network.edge_count())
      == if is_on_outline(foam.network, j) { 1 } else { 3 }
  } by {
    network.three_walls_meet(foam.network, j)
  }

  prove every edge in 0..foam.network.edge_count() {
    foam.network.start(2 * edge) != foam.network.end(2 * edge)
  } by {
    foam.network.has_two_ends(2 * edge)
  }

  Layout { cells, walls, junctions, swaps_due: swaps_due_in(foam, areas) }
}

// A lone bubble fills the outline, and has no walls.
pub fn Layout.of_one_bubble(outline: Outline) -> Layout {
  border = List.filled_by(outline.corners.size, index => outline.side(index))
  cell = Cell { border, pressure: 0.0, neighbors: [], touches_outline: true }
  Layout { cells: [cell], walls: [], junctions: [], swaps_due: [] }
}

pub fn Layout.wall_length(self) -> F64 { @walls.sum(wall => wall.arc.length()) }
