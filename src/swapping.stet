// Swaps neighbors where an edge has shrunk to nothing.
import ./foam { Foam, Place }
import ./network { Network, is_swap, outside, twin }

// One way to lay out a swap.
data Placement {
  length: F64 = 1.0,  // The share of the edge's length that the new one gets.
  bulge: F64 = 1.0,   // The share of their bulges that the walls at its ends keep.
  // How far along the stretch of outline that's lost or gained the single wall ends, from 0 to 1.
  foot: F64 = 0.5,
}

// A swap tries these in turn. Two walls that lean together would cross once they're joined, unless
// they're flattened. And a wall on the tip of a notch would cut across it, unless it stays there.
const placements = [
  Placement {},
  Placement { length: 0.3 },
  Placement { length: 0.1 },
  Placement { bulge: 0.5 },
  Placement { foot: 0.0 },
  Placement { foot: 1.0 },
]

// Swaps an edge, and lays the new one across the old one. Returns false, and leaves the foam as it
// was, if there's no room for that.
pub fn try_swap(edit foam: Foam, edge: Int) -> Bool {
  claim foam.network.bubble_count() == (old foam).network.bubble_count()
  claim if not result { identical(foam, old foam) }
  claim if result {
    is_swap((old foam).network, foam.network, 2 * edge)
      or is_swap((old foam).network, foam.network, 2 * edge + 1)
  }

  // It refuses only a swap that's impossible, or that it tried and found no room for.
  claim if not result {
    not foam.network.can_swap(2 * edge)
      or Foam.is_whole returned false
      or Foam.goes_around_once returned false
  }

  // Nothing moves but the edge, its two junctions and the edges that end on them.
  claim identical(foam.outline, (old foam).outline)
  claim foam.places.size == (old foam).places.size and foam.bulges.size == (old foam).bulges.size
  claim every other, bulge in (old foam).bulges {
    other == edge
      or shares_junction((old foam).network, other, edge)
      or identical(foam.bulges[other], bulge)
  }

  claim every junction, place in (old foam).places {
    junction == foam.network.start(2 * edge)
      or junction == foam.network.end(2 * edge)
      or identical(foam.places[junction], place)
  }

  // The bubbles whose shapes it changed are still whole, and no wall's end has passed another.
  claim if result { foam.goes_around_once() }
  claim if result {
    every bubble in (old foam).bubbles_around(2 * edge) { foam.is_whole(bubble) }
  }

  // This dart has the outside on its right or behind it, if anywhere.
  is_reversed =
    foam.network.left(2 * edge) == outside or foam.network.behind(2 * edge + 1) == outside
  dart = 2 * edge + Int(is_reversed)
  if not foam.network.can_swap(dart) { return false }

  around = foam.bubbles_around(dart)
  sides = [
    foam.network.turn(dart),
    foam.network.next(dart),
    foam.network.turn(twin(dart)),
    foam.network.next(twin(dart)),
  ]
  for placement in placements {
    var trial = copy foam
    (start, end) = new_places(foam, dart, placement)
    trial.network.swap(dart)
    trial.places[trial.network.start(dart)] = start
    trial.places[trial.network.end(dart)] = end
    for side in sides { trial.bulges[side / 2] *= placement.bulge }
    trial.bulges[edge] = 0.0
    if around.all(bubble => trial.is_whole(bubble)) and trial.goes_around_once() {
      foam = trial
      return true
    }
  }

  false
}

spec fn shares_junction(network: Network, edge: Int, other: Int) -> Bool {
  network.has(2 * edge) and network.has(2 * other) and any dart in [2 * edge, 2 * edge + 1] {
    network.start(dart) == network.start(2 * other) or network.start(dart) == network.end(2 * other)
  }
}

// Where a dart's start and end go when it's swapped. Its end moves off to the old dart's left.
fn new_places(foam: Foam, dart: Int, placement: Placement) -> (Place, Place) {
  (outline, length) = (foam.outline, foam.length(dart) * placement.length)
  if foam.network.behind(dart) == outside {
    // A junction has run into the outline, and two walls now end there.
    station = foam.station(foam.network.start(dart))
    return (
      Place.on(outline, outline.advanced(station, length * (1.0 - placement.foot))),
      Place.on(outline, outline.advanced(station, -length * placement.foot)),
    )
  }

  if foam.network.right(dart) == outside {
    // Two walls have met on the outline, and lift off it as a junction.
    foot =
      Place.on(outline, outline.advanced(foam.stretch(dart).0, foam.length(dart) * placement.foot))
    return (foot, Place { at: foot.at + foam.pull_to_left(dart).normalize_or_zero() * length })
  }

  middle = foam.wall(dart).point_along(0.5)
  opening = (foam.pull_to_left(dart) - foam.pull_to_left(twin(dart))).normalize_or_zero()
  (Place { at: middle - opening * (length / 2.0) }, Place { at: middle + opening * (length / 2.0) })
}
