// Which walls meet where, and which bubbles they separate, with no geometry.
//
// The land beyond the outline counts as one more region, and each stretch of outline between two
// walls as one more edge. Every junction then has three edges, and one kind of swap covers them
// all. Edge e is a pair of darts, 2e and 2e + 1, which run along it in opposite directions.
part proofs/network

// A region is a bubble's index, or this.
pub const outside = -1

pub fn twin(dart: Int) -> Int {
  if dart % 2 == 0 { dart + 1 } else { dart - 1 }
}

// Junction j has the sockets 3j, 3j + 1 and 3j + 2, in counterclockwise order.
fn socket_after(socket: Int) -> Int {
  if socket % 3 == 2 { socket - 2 } else { socket + 1 }
}

// A dart starts from a socket, and has a region on its left.
data Dart { socket: Int, region: Int }

pub type Network {
  darts: List<Dart>,
  plugged: List<Int>,  // The dart that's in each socket.
  entries: List<Int>,  // One dart of each bubble's border.
}
  claim is_wired(@darts, @plugged)
  claim regions_agree(@darts, @plugged, @entries.size)

  // Every bubble has a border.
  claim every bubble, dart in @entries { 0 <= dart < @darts.size and @darts[dart].region == bubble }

// Each dart is in one socket, and each socket holds one dart.
fn is_wired(darts: [Dart], plugged: [Int]) -> Bool {
  darts.size == plugged.size
    and darts.size % 6 == 0
    and every d, dart in darts {
      0 <= dart.socket < plugged.size and plugged[dart.socket] == d
    }
    and every socket, d in plugged { 0 <= d < darts.size and darts[d].socket == socket }
}

// Each edge separates two regions, and darts that are side by side agree on what's between them.
fn regions_agree(darts: [Dart], plugged: [Int], bubble_count: Int) -> Bool {
  require is_wired(darts, plugged)

  every d, dart in darts {
    outside <= dart.region < bubble_count
      and dart.region != darts[twin(d)].region
      and agrees_at(darts, plugged, d)
  }
}

fn agrees_at(darts: [Dart], plugged: [Int], d: Int) -> Bool {
  darts[d].region == darts[twin(plugged[socket_after(darts[d].socket)])].region
}

pub data Edge { from: Int, to: Int, left: Int, right: Int }

// Returns none unless the edges meet in threes that agree about their regions, and every bubble has
// some. An edge's even dart runs from `from` to `to`.
pub fn Network.of(edges: [Edge], bubble_count: Size) -> Network? {
  claim if result is some(network) { network.bubble_count() == bubble_count }

  var darts = List<Dart>(), arrivals = List.filled(edges.size * 2 / 3, List<Int>())
  for edge in edges {
    for (junction, region) in [(edge.from, edge.left), (edge.to, edge.right)] {
      edit here = arrivals.get(junction) else return none
      here.push(darts.size)
      darts.push(Dart { socket: 0, region })
    }
  }

  var plugged = List<Int>()
  for here in arrivals {
    [a, b, c] = here else return none
    for d in if darts[a].region == darts[twin(b)].region { [a, b, c] } else { [a, c, b] } {
      darts[d].socket = plugged.size
      plugged.push(d)
    }
  }

  var entries = List.filled(bubble_count, -1)
  for d, dart in darts {
    if 0 <= dart.region < bubble_count { entries[dart.region] = d }
  }

  if not is_wired(darts, plugged) or not regions_agree(darts, plugged, bubble_count) { return none }
  if not every bubble, d in entries { 0 <= d < darts.size and darts[d].region == bubble } {
    return none
  }

  Network { darts, plugged, entries }
}

pub fn Network.bubble_count(self) -> Size { @entries.size }
pub fn Network.junction_count(self) -> Size { @plugged.size / 3 }
pub fn Network.edge_count(self) -> Size { @darts.size / 2 }
pub fn Network.has(self, dart: Int) -> Bool { 0 <= dart < @darts.size }

pub fn Network.start(self, dart: Int) -> Int { @darts[dart].socket / 3 }
pub fn Network.end(self, dart: Int) -> Int { @start(twin(dart)) }
pub fn Network.left(self, dart: Int) -> Int { @darts[dart].region }
pub fn Network.right(self, dart: Int) -> Int { @left(twin(dart)) }

// Whether this is a film between two bubbles, and not a stretch of the outline.
pub fn Network.is_wall(self, dart: Int) -> Bool {
  @left(dart) != outside and @right(dart) != outside
}

// The next dart counterclockwise from the same junction.
pub fn Network.turn(self, dart: Int) -> Int { @plugged[socket_after(@darts[dart].socket)] }

// The next dart around the region on the left.
pub fn Network.next(self, dart: Int) -> Int { @turn(@turn(twin(dart))) }

// The region that touches only a dart's start, and is on neither side of it.
pub fn Network.behind(self, dart: Int) -> Int { @left(@turn(dart)) }

// The darts that start from a junction.
pub fn Network.darts_at(self, junction: Int) -> [Int; 3] {
  require 0 <= junction < @junction_count()

  // Exactly three edges meet at each junction: these three, and no others.
  claim result[0] != result[1] and result[1] != result[2] and result[0] != result[2]
  claim every dart: Int {
    (@has(dart) and @start(dart) == junction) == result.has(dart)
  }

  // No edge is counted twice by coming back to the same junction.
  claim every dart in result { @end(dart) != junction }

  [@plugged[3 * junction], @plugged[3 * junction + 1], @plugged[3 * junction + 2]]
}

// Whether a region is one of those that meet at a junction.
pub spec fn meets(network: Network, junction: Int, region: Int) -> Bool {
  any dart in 0..2 * network.edge_count() {
    network.start(dart) == junction and network.left(dart) == region
  }
}

pub spec fn is_on_outline(network: Network, junction: Int) -> Bool {
  meets(network, junction, outside)
}

// The darts around the region on a dart's left, starting with that one.
pub fn Network.loop_from(self, first: Int) -> List<Int> {
  require @has(first)
  claim never panics
  claim terminates
  claim is_loop(self, result, @left(first)) and result[0] == first

  var around: List<Int> = [first], dart = @next(first)
  proof @next_goes_around(first)
  while dart != first {
    invariant is_walk(self, around, @left(first)) and around[0] == first
    invariant dart == @next(around[around.size - 1])
    invariant around.size <= @darts.size
    decreases @darts.size - around.size

    proof @next_goes_around(around[around.size - 1])
    prove every i in 1..around.size { around[i] != dart } by { @next_goes_around(around[i - 1]) }
    around.push(dart)
    proof pigeonhole_in_range(around, d => d, 0, @darts.size)
    dart = @next(dart)
  }

  around
}

// Each dart has the region on its left and follows the one before, and none comes twice.
pub spec fn is_walk(network: Network, darts: [Int], region: Int) -> Bool {
  darts.size > 0
    and darts.all_distinct(dart => dart)
    and every dart in darts { network.has(dart) and network.left(dart) == region }
    and every i in 1..darts.size { darts[i] == network.next(darts[i - 1]) }
}

pub spec fn is_loop(network: Network, darts: [Int], region: Int) -> Bool {
  is_walk(network, darts, region) and network.next(darts[darts.size - 1]) == darts[0]
}

// The darts around a bubble, counterclockwise.
pub fn Network.border(self, bubble: Int) -> List<Int> {
  require 0 <= bubble < @bubble_count()
  claim never panics
  claim terminates
  claim is_loop(self, result, bubble)

  @loop_from(@entries[bubble])
}

// No bubble has a second piece or a hole, since its one border has every dart that's beside it.
pub spec fn is_unsplit(network: Network) -> Bool {
  every dart in 0..2 * network.edge_count() {
    network.left(dart) == outside or network.border(network.left(dart)).has(dart)
  }
}

// Whether some edge has these regions on its two sides.
pub spec fn adjoins(network: Network, region: Int, other: Int) -> Bool {
  any dart in 0..2 * network.edge_count() {
    network.left(dart) == region and network.right(dart) == other
  }
}

pub fn Network.has_no_strays(self) -> Bool {
  claim result == is_unsplit(self)

  var is_traced = List.filled(@darts.size, false)
  for bubble in 0..@bubble_count() {
    invariant every dart in 0..@darts.size {
      is_traced[dart] == (0 <= @left(dart) < bubble and @border(@left(dart)).has(dart))
    }

    border = @border(bubble)
    spec before = is_traced
    for at, dart in border {
      invariant every d in 0..@darts.size { is_traced[d] == (before[d] or border[..at].has(d)) }

      is_traced[dart] = true
    }
  }

  every dart in 0..@darts.size { @left(dart) == outside or is_traced[dart] }
}

// The regions across a bubble's border, in order and without repeats.
pub fn Network.beyond(self, bubble: Int) -> List<Int> {
  require 0 <= bubble < @bubble_count()
  proved require is_unsplit(self)
  claim every other: Int { result.has(other) == adjoins(self, bubble, other) }
  claim every i in 1..result.size { result[i - 1] < result[i] }

  var regions = @ring(bubble).sorted()
  regions.dedup()
  regions
}

// Whether each bubble has the same regions around it in the same order, so that it would take no
// swap to turn one network into the other. Their edges may be numbered differently.
pub fn Network.is_joined_like(self, other: Network) -> Bool {
  require other.bubble_count() == @bubble_count()
  claim if result and is_unsplit(self) and is_unsplit(other) {
    every bubble in 0..@bubble_count() {
      every region: Int {
        adjoins(self, bubble, region) == adjoins(other, bubble, region)
      }
    }
  }

  every bubble in 0..@bubble_count() { is_same_ring(@ring(bubble), other.ring(bubble)) }
}

// The region across each edge of a bubble's border, counterclockwise.
fn Network.ring(self, bubble: Int) -> List<Int> {
  require 0 <= bubble < @bubble_count()
  claim if is_unsplit(self) {
    every region: Int { result.has(region) == adjoins(self, bubble, region) }
  }

  @border(bubble).map(dart => @right(dart))
}

fn is_same_ring(one: [Int], other: [Int]) -> Bool {
  claim if result {
    every region: Int { one.has(region) == other.has(region) }
  }

  any start in 0..one.size { one[start..] + one[..start] == other }
}

// A swap would put the regions at the edge's two ends on its two sides, so they have to differ.
pub fn Network.can_swap(self, dart: Int) -> Bool { @behind(dart) != @behind(twin(dart)) }

// Whether two networks differ by just the swap of one dart's edge.
pub spec fn is_swap(before: Network, after: Network, dart: Int) -> Bool {
  // No bubble, junction or edge is lost or created.
  after.bubble_count() == before.bubble_count()
    and after.junction_count() == before.junction_count()
    and after.edge_count() == before.edge_count()
    // This edge keeps its junctions, and now separates the regions that were at its ends.
    and before.has(dart)
    and after.start(dart) == before.start(dart)
    and after.end(dart) == before.end(dart)
    and after.left(dart) == before.behind(dart)
    and after.right(dart) == before.behind(twin(dart))
    // Every other keeps its own two regions, and any junction but those two.
    and every other in 0..2 * before.edge_count() {
      (other / 2 == dart / 2 or after.left(other) == before.left(other))
        and (before.start(other) == before.start(dart)
          or before.start(other) == before.end(dart)
          or after.start(other) == before.start(other))
    }
}

// Gives an edge a quarter turn counterclockwise, so that the regions at its ends become neighbors.
//
//                           a \   / d
//   a \         / d            \ /
//      >--dart-->      to       ^ dart
//   b /         \ c            / \
//                           b /   \ c
pub fn Network.swap(edit self, dart: Int) {
  require @has(dart), @can_swap(dart)

  claim is_swap(old self, self, dart)

  back = twin(dart)
  (a, c) = (@turn(dart), @turn(back))
  (b, d) = (@turn(a), @turn(c))
  (upper, lower) = (@left(dart), @left(back))
  spec before = self
  prove @turn(b) == dart and @turn(d) == back
  prove @start(dart) != @start(back)
  prove @right(a) == upper and @left(d) == upper and @right(c) == lower and @left(b) == lower
  prove @right(b) == @left(a) and @right(d) == @left(c)

  if upper != outside { @entries[upper] = d }
  if lower != outside { @entries[lower] = b }

  @darts[dart].region = @darts[a].region
  @darts[back].region = @darts[c].region

  // The four darts around the edge each move into the socket of the one before.
  (at_a, at_b, at_c, at_d) =
    (@darts[a].socket, @darts[b].socket, @darts[c].socket, @darts[d].socket)
  (@darts[b].socket, @plugged[at_a]) = (at_a, b)
  (@darts[c].socket, @plugged[at_b]) = (at_b, c)
  (@darts[d].socket, @plugged[at_c]) = (at_c, d)
  (@darts[a].socket, @plugged[at_d]) = (at_d, a)

  prove is_wired(@darts, @plugged)
  prove every x in [dart, back, a, b, c, d] { agrees_at(@darts, @plugged, x) }
  prove every x in 0..@darts.size { agrees_at(@darts, @plugged, x) } by {
    if not [dart, back, a, b, c, d].has(x) {
      spec beside = socket_after(before.darts[x].socket)
      prove @darts[x] == before.darts[x]
      prove beside / 3 != before.start(dart) and beside / 3 != before.start(back)
      prove @plugged[beside] == before.plugged[beside]
      prove @plugged[beside] != dart and @plugged[beside] != back
      prove agrees_at(before.darts, before.plugged, x)
    }
  }
}
