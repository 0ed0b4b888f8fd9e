// Snaps a wall's end around a square corner. An end that has slid into one leaves its wall lying
// along the next side, where no small step has room, but real suds would jump on past it.
import ./arc { Arc }
import ./foam { Foam, Place }
import ./outline { Outline }

// A wall lies along a side that begins within this share of its chord from its end, if the cosine
// of the angle between them is over the second number.
const snap_reach = 0.01
const snap_cosine = 0.95

// A snap slides such a wall's end along by this share of its chord, and keeps this much bulge.
const snap_slide = 0.1
const snap_bulge = 0.8

// Snaps each wall that lies along a side, if there's room. It returns none if it moved no wall.
pub fn snap(foam: Foam) -> Foam? {
  claim if result is some(snapped) {
    identical(snapped.network, foam.network) and identical(snapped.outline, foam.outline)
  }

  var latest: Foam? = none
  for dart in 0..2 * foam.network.edge_count() {
    junction = foam.network.start(dart)
    station = foam.places[junction].station else continue
    if not foam.network.is_wall(dart) { continue }
    for sign in [1.0, -1.0] {
      further = station_after_snap(foam.outline, foam.wall(dart), station, sign) else continue
      var trial = copy latest else foam
      trial.places[junction] = Place.on(foam.outline, further)
      trial.bulges[dart / 2] *= snap_bulge
      if trial.is_sound() { latest = trial }
    }
  }

  latest
}

// Where the end of a wall goes if the wall lies along a side, looking one way from its station.
// If it does so all the way to a corner that juts in, as at a step, there's no room short of that.
fn station_after_snap(outline: Outline, wall: Arc, station: F64, sign: F64) -> F64? {
  reach = snap_reach * wall.chord()
  alongside = try outline.walk(station, sign * reach)
    .find_last_where(leg => leg.heading.dot(wall.heading()) > snap_cosine)

  ahead = outline.walk(station, sign * wall.chord())
  if ahead[alongside..].first_where(leg => outline.heading_into_corner(leg.end) is not none)
      is some(step) {
    corner = outline.point_at(step.end)
    along = (corner - wall.from).length() / wall.length()
    if along < 1.0 and (wall.point_along(along) - corner).length() < reach { return step.end }
  }

  outline.advanced(station, sign * snap_slide * wall.chord())
}
