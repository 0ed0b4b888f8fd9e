import random
import ./samples { letter_l, points, rectangle, scattered }

test "two cells split a strip by their areas" {
  diagram = fit(rectangle(4.0, 1.0), points([(1.0, 0.5), (3.0, 0.5)]), [1.0, 3.0])
  expect diagram.area(0).is_near(1.0, 1e-9)
  expect (diagram.center(1) - point(2.5, 0.5)).length() < 1e-9
}

test "a point is in the cell of the site with the least power" (seed: u8) {
  var rng = random.new(seed)
  sites = List.filled_by(30, _ => Site {
    at: point(rng.float(), rng.float()),
    weight: rng.float() / 20.0,
  })

  rings = cells(rectangle(1.0, 1.0), sites)
  for _ in 0..20 {
    spot = point(rng.float(), rng.float())
    owner = sites.find_min_by(site => (spot - site.at).length_squared() - site.weight)
    for i, ring in rings {
      expect polygon.contains(ring.map(corner => corner.at), spot) == (owner == i)
    }
  }
}

test "cells get their areas, even in an outline that isn't convex" {
  scene = scattered(each(rectangle(3.0, 1.0), letter_l()), 25, 50.0, each(0..5))
  diagram = fit(scene.outline, scene.bubbles.map(bubble => bubble.center), scene.filling_areas())
  for i, bubble in scene.bubbles { expect (diagram.area(i) / bubble.area).is_near(1.0, 0.01) }
}
