// Why a foam's cells agree with its walls.
part of layout

proof fn cells_match_walls(foam: Foam, cells: [Cell], walls: [Wall]) {
  require is_unsplit(foam.network), are_walls_of(foam, walls)
  require cells.size == foam.network.bubble_count()
  require every bubble, cell in cells { is_cell_of(foam, bubble, cell) }
  claim neighbors_share_walls(cells, walls)
  claim borders_follow_walls(cells, walls)

  prove every bubble, cell in cells {
    every other: Int {
      cell.neighbors.has(other) == any wall in walls { separates(wall, bubble, other) }
    }
  } by {
    adjoining_is_sharing(foam, walls, bubble, other)
  }

  prove every wall in walls { borders_follow_walls(cells, [wall]) } by {
    edges = range_list(0, foam.network.edge_count())
    if edges.find_where(edge => is_wall_at(foam, 2 * edge, wall)) is some(edge) {
      wall_is_on_both_borders(foam, cells, wall, 2 * edge)
    }
  }
}

proof fn adjoining_is_sharing(foam: Foam, walls: [Wall], bubble: Int, other: Int) {
  require are_walls_of(foam, walls), bubble >= 0
  claim (other != outside and adjoins(foam.network, bubble, other))
    == any wall in walls { separates(wall, bubble, other) }
}

proof fn wall_is_on_both_borders(foam: Foam, cells: [Cell], wall: Wall, dart: Int) {
  require is_unsplit(foam.network), is_wall_at(foam, dart, wall), dart % 2 == 0
  require cells.size == foam.network.bubble_count()
  require every bubble, cell in cells { is_cell_of(foam, bubble, cell) }
  claim borders_follow_walls(cells, [wall])

  prove 0 <= wall.left < cells.size and 0 <= wall.right < cells.size and wall.left != wall.right
  prove identical(arcs_along(foam, dart), [wall.arc])

  tracing_keeps(foam, foam.network.border(wall.left), dart, wall.arc)
  tracing_keeps(foam, foam.network.border(wall.right), dart + 1, wall.arc.reversed())
}

proof fn tracing_keeps(foam: Foam, darts: [Int], dart: Int, arc: Arc) {
  require darts.has(dart), identical(arcs_along(foam, dart), [arc])
  claim has_side(darts.flat_map(each => arcs_along(foam, each)), arc)

  if darts[darts.size - 1] != dart { tracing_keeps(foam, darts[..darts.size - 1], dart, arc) }
}
