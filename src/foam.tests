import ./samples { outline_of, rectangle, scene_of, spreading }
import ./solving { guess }

// Gives a straight wall a new length by moving its end, which can't be on the outline.
fn shorten(edit foam: Foam, dart: Int, length: F64) {
  (from, to) = (foam.network.start(dart), foam.network.end(dart))
  expect foam.places[to].station is none
  foam.places[to].at = foam.places[from].at + foam.wall(dart).heading() * length
}

test "a wall is due below 1% of the width of the smallest bubble at its sides and ends" {
  before = guess(scene_of(rectangle(2.0, 2.0), [(0.7, 1.0), (1.3, 1.0), (1.0, 0.1), (1.0, 1.9)]))
  var areas = [100.0; 4]
  smallest = each(0..4)
  areas[smallest] = 4.0
  var tried = 0
  for dart in 0..2 * before.network.edge_count() {
    if before.places[before.network.end(dart)].station is not none { continue }
    limit = if before.bubbles_around(dart).has(smallest) { 0.02 } else { 0.1 }
    for (share, is_due) in [(0.999, true), (1.001, false)] {
      var foam = copy before
      shorten(edit foam, dart, limit * share)
      expect foam.has_vanished(dart, areas) == is_due
    }

    tried += 1
  }

  expect tried == 6  // The middle wall both ways, and the four that end on the outline.
}

test "a wall from outline to outline isn't due, however short" {
  foam = guess(scene_of(rectangle(1000.0, 0.001), [(250.0, 0.0005), (750.0, 0.0005)]))
  expect foam.network.is_wall(0) and foam.is_short(0, [0.5, 0.5])
  expect not foam.has_vanished(0, [0.5, 0.5])
}

test "a short contact is spared only if its walls spread widely from a notch" {
  notched =
    outline_of([(0.0, 0.0), (9.0, 0.0), (9.0, 5.0), (7.5, 5.0), (4.5, 1.0), (1.5, 5.0), (0.0, 5.0)])
  (dart, areas) = (each(0, 1), [1.0; 3])
  expect not spreading(notched, 20.5, 1e-4, 114.0).has_vanished(dart, areas)
  expect spreading(notched, 20.5, 1e-4, 113.0).has_vanished(dart, areas)
  expect spreading(rectangle(9.0, 1.0), 14.5, 1e-4, 114.0).has_vanished(dart, areas)
  expect spreading(rectangle(9.0, 1.0), 14.5, 0.0099, 30.0).has_vanished(dart, areas)
  expect not spreading(rectangle(9.0, 1.0), 14.5, 0.0101, 30.0).has_vanished(dart, areas)
}

test "wall ends that have passed each other go around the outline twice" {
  var foam = spreading(rectangle(9.0, 1.0), 14.5, 0.5, 30.0)
  expect foam.goes_around_once()
  foam.places.swap(2, 3)
  expect not foam.goes_around_once()
}
