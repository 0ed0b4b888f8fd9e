// Makes the foam that relaxing starts from, out of a power diagram of the artist's centers.
import random
import ./arc
import ./foam { Foam, Place, holds }
import ./network { Edge, Network, outside }
import ./outline { Outline }
import ./polygon { Point, point }
import ./power { Diagram, Site }
import ./scene { Scene }

// Each round moves the sites to their cells' centers, which turns slivers into rounder cells.
const rounding_rounds = 2

// A pinned bubble's site moves instead by a share of its cell's distance from the pin. It takes
// more rounds for the other cells to make way, but then the pin has less to pull against.
const pinning_rounds = 10
const pinning_share = 0.7

// Rounding changes who is next to whom, so the first attempt skips it once the cells are within
// these shares of their widths from their sites, on average, and from their pins.
const round_enough = 0.25
const pinned_enough = 0.1

// Sites are shaken by this share of their bubble's width. Otherwise centers on a grid or a circle
// would make four or more walls meet at a point.
const shake_share = 0.01

// Each later attempt shakes them harder by this share, up to the most.
const extra_shake_share = 0.03
const most_shake_share = 0.4

// Returns none if the diagram isn't a sound foam. Each attempt gives a different one.
pub fn first_guess(scene: Scene, attempt: Int) -> Foam? {
  require scene.bubbles.size >= 2
  claim if result is some(foam) { holds(foam, scene.bubbles.size, scene.outline) }

  sketch = Sketch.of(scene.outline, choose_sites(scene, attempt))
  foam = try without_strays(sketch, Frozen.of(scene.outline), scene.bubbles.size)
  if foam.is_sound() { foam } else { none }
}

fn choose_sites(scene: Scene, attempt: Int) -> List<Site> {
  areas = scene.filling_areas()
  rounds = if scene.bubbles.any(bubble => bubble.is_pinned) {
    pinning_rounds
  } else {
    rounding_rounds
  }

  shake = min(shake_share + extra_shake_share * F64(attempt), most_shake_share)
  var rng = random.new(attempt), places = scene.bubbles.map(bubble => bubble.center), round = 0
  loop {
    for i, edit place in places {
      place = shaken(place, shake * areas[i].sqrt(), scene.outline, edit rng)
    }

    diagram = power.fit(scene.outline, places, areas)
    if round == rounds or (attempt == 0 and needs_no_rounding(scene, diagram)) {
      return diagram.sites
    }

    for i, edit place in places {
      (bubble, center) = (scene.bubbles[i], diagram.center(i))
      next = if bubble.is_pinned {
        place + (bubble.center - center) * pinning_share
      } else {
        center
      }

      if polygon.contains(scene.outline.corners, next) { place = next }
    }

    round += 1
  }
}

fn needs_no_rounding(scene: Scene, diagram: Diagram) -> Bool {
  var total = 0.0
  for i, bubble in scene.bubbles {
    (center, width) = (diagram.center(i), bubble.area.sqrt())
    if bubble.is_pinned and (center - bubble.center).length() > pinned_enough * width {
      return false
    }

    total += (center - diagram.sites[i].at).length() / width
  }

  total <= round_enough * F64(scene.bubbles.size)
}

// A site has to stay inside the outline, and from a corner most directions lead out of it.
fn shaken(place: Point, distance: F64, outline: Outline, edit rng: random.Rng) -> Point {
  for _ in 0..100 {
    nearby = place + point(rng.normal(), rng.normal()) * distance
    if polygon.contains(outline.corners, nearby) { return nearby }
  }

  place
}

// Straight walls between places. Unlike a Foam, it has no edges along the outline.
data Sketch { places: List<Place> = [], walls: List<Edge> = [] }

// The parts of a power diagram's sides that are inside the outline.
fn Sketch.of(outline: Outline, sites: [Site]) -> Sketch {
  var sketch = Sketch {}, junctions = Map<List<Int>, Int>()
  for own, ring in power.cells(outline, sites) {
    for i, corner in ring {
      if corner.neighbor < own { continue }
      previous = ring[(i + ring.size - 1) % ring.size]
      next = ring[(i + 1) % ring.size]

      // The side goes in and out of the outline at each stop. A junction is known by its three
      // cells, since each of them rounds its position differently.
      var stops = crossings(outline, corner.at, next.at)
        .map(station => { sketch.add(Place.on(outline, station)) })
      for (at, third, is_first) in [
        (corner.at, previous.neighbor, true),
        (next.at, next.neighbor, false),
      ] {
        if not polygon.contains(outline.corners, at) { continue }
        cells = [own, corner.neighbor, third].sorted()
        junction = junctions.get_or_insert_by(cells, () => sketch.add(Place { at }))
        stops.insert(if is_first { 0 } else { stops.size }, junction)
      }

      for k in 0..stops.size - 1 by 2 {
        sketch.walls.push(Edge {
          from: stops[k],
          to: stops[k + 1],
          left: own,
          right: corner.neighbor,
        })
      }
    }
  }

  sketch
}

fn Sketch.add(edit self, place: Place) -> Int {
  @places.push(place)
  @places.size - 1
}

// The stations at which a segment crosses the outline, in the order that it meets them.
fn crossings(outline: Outline, from: Point, to: Point) -> List<F64> {
  var found = List<(F64, F64)>()
  for index in 0..outline.corners.size {
    side = outline.side(index)
    (first, second) = ((to - from).cross(side.from - from), (to - from).cross(side.to - from))
    if (first > 0.0) == (second > 0.0) { continue }
    fraction = first / (first - second)
    progress = (side.from.mix(side.to, fraction) - from).dot(to - from)
    if 0.0 <= progress <= (to - from).length_squared() {
      found.push((progress, outline.station_on(index, fraction)))
    }
  }

  found.sorted_by(((progress, _)) => progress).map(((_, station)) => station)
}

// Joins the walls' ends along the outline. Returns none if they don't make a network.
fn Sketch.foam(self, outline: Frozen<Outline>, bubble_count: Size) -> Foam? {
  claim if result is some(made) { holds(made, bubble_count, outline) }

  var ends = List<(F64, Int, Int)>()  // Each has a station, a junction and the bubble after it.
  for wall in @walls {
    if @places[wall.from].station is some(station) { ends.push((station, wall.from, wall.right)) }
    if @places[wall.to].station is some(station) { ends.push((station, wall.to, wall.left)) }
  }

  ends.sort_by(((station, _, _)) => station)
  var edges = copy @walls
  for i, (_, from, bubble) in ends {
    edges.push(Edge { from, to: ends[(i + 1) % ends.size].1, left: bubble, right: outside })
  }

  network = try Network.of(edges, bubble_count)
  Foam { outline, network, places: @places, bulges: List.filled(edges.size, 0.0) }
}

// The loops of darts around each piece of each bubble.
fn pieces(foam: Foam) -> List<List<Int>> {
  var found = List<List<Int>>(), is_seen = List.filled(2 * foam.network.edge_count(), false)
  for first in 0..is_seen.size {
    if is_seen[first] or foam.network.left(first) == outside { continue }
    darts = foam.network.loop_from(first)
    for dart in darts { is_seen[dart] = true }
    found.push(darts)
  }

  found
}

// All the pieces but each bubble's largest.
fn strays(foam: Foam) -> List<List<Int>> {
  var has_piece = List.filled(foam.network.bubble_count(), false)
  largest_first = pieces(foam).sorted_by(darts => -arc.area(foam.trace(darts)))
  largest_first.filter(darts => replace(edit has_piece[foam.network.left(darts[0])], true))
}

// A cell that reaches across a notch in the outline comes out in pieces. This gives each stray
// piece to a neighbor, and leaves the areas for relaxing to mend.
fn without_strays(take sketch: Sketch, outline: Frozen<Outline>, bubble_count: Size) -> Foam? {
  claim if result is some(made) { holds(made, bubble_count, outline) }

  loop {
    foam = try sketch.foam(outline, bubble_count)
    left_over = strays(foam)
    if left_over.is_empty() { return foam }
    sketch = try sketch.without_one_of(left_over, foam)
  }
}

fn Sketch.without_one_of(self, left_over: [List<Int>], foam: Foam) -> Sketch? {
  for stray in left_over {
    for opening in stray.filter(d => foam.network.is_wall(d)).sorted_by(d => -foam.length(d)) {
      merged = @merged(stray, opening, foam.network)
      trial = merged.foam(foam.outline, foam.network.bubble_count()) else continue
      if pieces(trial).all(darts => trial.encloses(darts)) { return merged }
    }
  }

  none
}

// Takes out one wall of a stray piece, so that the bubble beyond it takes the piece over. The
// sketch's walls have the same numbers as the network's edges.
fn Sketch.merged(self, stray: [Int], opening: Int, network: Network) -> Sketch {
  var walls = copy @walls
  for dart in stray.filter(d => network.is_wall(d)) {
    edit region = if dart % 2 == 0 { walls[dart / 2].left } else { walls[dart / 2].right }
    region = network.right(opening)
  }

  // Where it met two other walls, those become one.
  removed = walls.remove(opening / 2)
  for junction in [removed.from, removed.to] {
    first = walls.find_where(wall => wall.from == junction or wall.to == junction) else continue
    joined = walls.remove(first)
    far_end = if joined.from == junction { joined.to } else { joined.from }
    for edit wall in walls {
      if wall.from == junction { wall.from = far_end }
      if wall.to == junction { wall.to = far_end }
    }
  }

  var sketch = Sketch {}, numbers = Map<Int, Int>()
  for wall in walls {
    from = numbers.get_or_insert_by(wall.from, () => sketch.add(@places[wall.from]))
    to = numbers.get_or_insert_by(wall.to, () => sketch.add(@places[wall.to]))
    sketch.walls.push(Edge { ..wall, from, to })
  }

  sketch
}
