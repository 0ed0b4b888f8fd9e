// Lemmas about the edges at a junction.
part of network

// Turning from a dart visits the three at its junction, with one region between each two.
pub proof fn Network.turns_around(self, dart: Int) {
  require @has(dart)

  spec second = @turn(dart)
  spec third = @turn(second)

  claim @has(second) and @has(third) and second != dart and third != dart and second != third
  claim @start(second) == @start(dart) and @start(third) == @start(dart)
  claim @right(second) == @left(dart)
    and @right(third) == @left(second)
    and @right(dart) == @left(third)
  claim @left(dart) != @left(second)
    and @left(second) != @left(third)
    and @left(third) != @left(dart)
  claim every other in 0..2 * @edge_count() {
    if @start(other) == @start(dart) { other == dart or other == second or other == third }
  }
}

pub proof fn Network.has_two_ends(self, dart: Int) {
  require @has(dart)
  claim 0 <= @start(dart) < @junction_count() and 0 <= @end(dart) < @junction_count()
  claim @start(dart) != @end(dart)
}

// The next dart goes on from this one's end, beside the same region, and leads back only to it.
proof fn Network.next_goes_around(self, dart: Int) {
  require @has(dart)
  claim @has(@next(dart))
    and @start(@next(dart)) == @end(dart)
    and @left(@next(dart)) == @left(dart)
  claim twin(@turn(@next(dart))) == dart
}

// How many walls end at a junction, among the first so many edges.
pub spec fn walls_at(network: Network, junction: Int, edges: Int) -> Int {
  if not 0 < edges <= network.edge_count() { return 0 }
  dart = 2 * (edges - 1)
  ends_here = network.start(dart) == junction or network.end(dart) == junction
  walls_at(network, junction, edges - 1) + Int(ends_here and network.is_wall(dart))
}

pub proof fn three_walls_meet(network: Network, junction: Int) {
  require 0 <= junction < network.junction_count()
  claim walls_at(network, junction, network.edge_count())
    == if is_on_outline(network, junction) { 1 } else { 3 }

  count_walls_beside(network, network.plugged[3 * junction], network.edge_count())
}

proof fn count_walls_beside(network: Network, a: Int, edges: Int) {
  require network.has(a), 0 <= edges <= network.edge_count()

  spec b = network.turn(a)
  spec c = network.turn(b)
  claim walls_at(network, network.start(a), edges)
    == Int(a < 2 * edges and network.is_wall(a))
      + Int(b < 2 * edges and network.is_wall(b))
      + Int(c < 2 * edges and network.is_wall(c))

  network.turns_around(a)
  if edges > 0 {
    count_walls_beside(network, a, edges - 1)
    network.has_two_ends(2 * (edges - 1))
  }
}
