// A network of walls with its geometry: where each junction is, and how far each wall bulges.
import ./arc { Arc }
import ./due
import ./network { Network, is_unsplit, outside, twin }
import ./outline { Outline }
import ./polygon { Point }

// An edge has shrunk to nothing when it's shorter than this share of a bubble's width.
const vanishing_share = 0.01

// Two walls that spread by 120 degrees pull with a combined force of 1. The margin keeps a pair at
// just that angle from being joined and parted forever.
const wedging_pull = 1.1

// A junction has a station if it's where a wall ends on the outline.
pub data Place { at: Point, station: F64? = none }

pub fn Place.on(outline: Outline, station: F64) -> Place {
  Place { at: outline.point_at(station), station }
}

pub data Foam {
  outline: Frozen<Outline>,
  network: Network,
  places: List<Place>,  // There's one for each junction.
  bulges: List<F64>,    // There's one for each edge's even dart. A stretch of outline's is unused.
}

// Whether a foam has this many bubbles in this outline, however they're arranged.
pub spec fn holds(foam: Foam, bubble_count: Int, outline: Outline) -> Bool {
  foam.network.bubble_count() == bubble_count and identical(foam.outline.corners, outline.corners)
}

pub spec fn keeps_bubbles(before: Foam, after: Foam) -> Bool {
  holds(after, before.network.bubble_count(), before.outline)
}

// The arc from a dart's start to its end. Claims use this, since it can't panic.
pub spec fn arc_of(foam: Foam, dart: Int) -> Arc? {
  if not foam.network.has(dart) { return none }
  from = try foam.places.get(foam.network.start(dart))
  to = try foam.places.get(foam.network.end(dart))
  bulge = try foam.bulges.get(dart / 2)
  Arc { from: from.at, to: to.at, bulge: if dart % 2 == 0 { bulge } else { -bulge } }
}

pub fn Foam.wall(self, dart: Int) -> Arc {
  claim arc_of(self, dart) is some(wall) and identical(result, wall)

  bulge = @bulges[dart / 2]
  Arc {
    from: @places[@network.start(dart)].at,
    to: @places[@network.end(dart)].at,
    bulge: if dart % 2 == 0 { bulge } else { -bulge },
  }
}

// The dart along a stretch of outline that has the bubble on its left.
fn Foam.inner(self, dart: Int) -> Int {
  if @network.left(dart) == outside { twin(dart) } else { dart }
}

// The stations at the ends of a stretch of outline, in counterclockwise order.
pub spec fn stretch_of(foam: Foam, dart: Int) -> (F64, F64)? {
  if not foam.network.has(dart) or foam.network.is_wall(dart) { return none }
  start = try foam.places.get(foam.network.start(dart))?.station
  end = try foam.places.get(foam.network.end(dart))?.station
  if foam.network.right(dart) == outside { (start, end) } else { (end, start) }
}

pub fn Foam.stretch(self, dart: Int) -> (F64, F64) {
  claim if not @network.is_wall(dart) {
    stretch_of(self, dart) is some(ends) and identical(result, ends)
  }

  inner = @inner(dart)
  (@station(@network.start(inner)), @station(@network.end(inner)))
}

pub fn Foam.station(self, junction: Int) -> F64 {
  @places[junction].station else panic("a junction beside the outside is on the outline")
}

pub fn Foam.length(self, dart: Int) -> F64 {
  claim due.length_of(self, dart) is some(length) and identical(result, length)

  if @network.is_wall(dart) { return @wall(dart).length() }
  (from, to) = @stretch(dart)
  @outline.distance(from, to)
}

// The total length of the walls, which leaves out the outline.
pub fn Foam.wall_length(self) -> F64 {
  var total = 0.0
  for edge in 0..@network.edge_count() {
    if @network.is_wall(2 * edge) { total += @wall(2 * edge).length() }
  }

  total
}

// A wall's arc, or the straight pieces of a stretch of outline.
pub spec fn arcs_along(foam: Foam, dart: Int) -> List<Arc> {
  if stretch_of(foam, dart) is some((from, to)) {
    return known_path(foam.outline, from, to) else []
  }

  if arc_of(foam, dart) is some(wall) { [wall] } else { [] }
}

// To a proof, this is none if the path is too long to build, so it always has a value.
fn known_path(outline: Outline, from: F64, to: F64) -> List<Arc>? { outline.path(from, to) }

// The arcs along a loop of darts that has a bubble on its left.
pub fn Foam.trace(self, darts: [Int]) -> List<Arc> {
  claim identical(result, darts.flat_map(dart => arcs_along(self, dart)))

  var arcs = List<Arc>()
  for at, dart in darts {
    invariant identical(arcs, darts[..at].flat_map(done => arcs_along(self, done)))

    if @network.is_wall(dart) {
      arcs.push(@wall(dart))
    } else {
      (from, to) = @stretch(dart)
      arcs.append(@outline.path(from, to))
    }
  }

  arcs
}

pub fn Foam.border(self, bubble: Int) -> List<Arc> { @trace(@network.border(bubble)) }

// The average of a bubble's junctions.
pub fn Foam.middle(self, bubble: Int) -> Point {
  darts = @network.border(bubble)
  var total = polygon.point(0.0, 0.0)
  for dart in darts { total += @places[@network.start(dart)].at }
  total / F64(darts.size)
}

// Whether a loop of darts goes counterclockwise around one piece of the foam, with no edge of
// length 0.
pub fn Foam.encloses(self, darts: [Int]) -> Bool {
  darts.all(dart => @length(dart) > 0.0) and arc.encloses_one_piece(@trace(darts))
}

pub fn Foam.is_whole(self, bubble: Int) -> Bool { @encloses(@network.border(bubble)) }

// Whether the stretches go around the outline just once. If one wall's end has passed another's,
// they go around twice, though every bubble may still look whole.
pub fn Foam.goes_around_once(self) -> Bool {
  var laps = 0
  for edge in 0..@network.edge_count() {
    if @network.is_wall(2 * edge) { continue }
    (from, to) = @stretch(2 * edge)
    laps += Int(to < from)
  }

  laps == 1
}

// Whether the bubbles tile the outline. If each one is whole, none can overlap another: their
// borders add up to one lap of the outline, so they wind once in all around any point inside it.
pub fn Foam.is_sound(self) -> Bool {
  claim if result { is_unsplit(@network) and @goes_around_once() }
  claim if result {
    every bubble in 0..@network.bubble_count() { arc.encloses_one_piece(@border(bubble)) }
  }

  @network.has_no_strays()
    and @goes_around_once()
    and every bubble in 0..@network.bubble_count() { @is_whole(bubble) }
}

// The bubbles on an edge's two sides and at its two ends.
pub fn Foam.bubbles_around(self, dart: Int) -> List<Int> {
  regions = [
    @network.left(dart),
    @network.right(dart),
    @network.behind(dart),
    @network.behind(twin(dart)),
  ]
  regions.filter(region => region != outside)
}

// The width of the smallest bubble around an edge, taken as the square root of its area.
pub fn Foam.width_around(self, dart: Int, areas: [F64]) -> F64 {
  smallest = @bubbles_around(dart).map(bubble => areas[bubble]).min()
  (smallest else panic("an edge has a bubble on at least one side")).sqrt()
}

// The combined pull of the two walls that come before and after a dart, around its left bubble.
pub fn Foam.pull_to_left(self, dart: Int) -> Point {
  @wall(@network.turn(dart)).heading() + @wall(@network.next(dart)).heading()
}

fn Foam.is_short(self, dart: Int, areas: [F64]) -> Bool {
  claim result == due.is_tiny(self, dart, areas)

  length = @length(dart)
  @bubbles_around(dart).all(bubble => length < vanishing_share * areas[bubble].sqrt())
}

// Whether this is a short stretch of outline between two walls that spread widely, as they can from
// the tip of a sharp notch. Joining those wouldn't make the walls any shorter.
pub fn Foam.is_wedged(self, dart: Int, areas: [F64]) -> Bool {
  not @network.is_wall(dart) and @is_short(dart, areas) and @walls_spread(dart)
}

fn Foam.walls_spread(self, dart: Int) -> Bool {
  require not @network.is_wall(dart)
  claim result == due.walls_spread(self, dart)

  inner = @inner(dart)
  proof @network.turns_around(inner)
  proof @network.turns_around(twin(inner))
  prove @network.is_wall(@network.turn(inner)) and @network.is_wall(@network.next(inner))
  prove due.wall_from(@network, @network.start(inner)) == @network.turn(inner)
  prove due.wall_from(@network, @network.end(inner)) == @network.next(inner)
  pull = @pull_to_left(inner)
  prove inner == if @network.right(dart) == outside { dart } else { twin(dart) }
  pull.length() <= wedging_pull
}

// Whether a stretch of outline has a corner that juts in, along it or at either end.
fn Foam.has_notch(self, dart: Int) -> Bool {
  require not @network.is_wall(dart)
  claim result == due.has_notch(self, dart)

  (from, to) = @stretch(dart)
  @outline.juts_in_between(from, to)
}

fn Foam.spans_outline(self, dart: Int) -> Bool {
  claim result == due.runs_across(@network, dart)

  @network.behind(dart) == outside and @network.behind(twin(dart)) == outside
}

// Whether an edge is due to be swapped. A wall that runs from outline to outline never is, since
// it's short only where the outline is narrow.
pub fn Foam.has_vanished(self, dart: Int, areas: [F64]) -> Bool {
  claim result == due.is_due(self, dart, areas)

  @is_short(dart, areas)
    and not @spans_outline(dart)
    and not (@is_wedged(dart, areas) and @has_notch(dart))
}
