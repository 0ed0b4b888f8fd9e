// Outlines and scenes that several modules' tests share.
import random
import ./foam { Foam, Place }
import ./network { Edge, Network, outside }
import ./outline { Outline }
import ./polygon { Point, point }
import ./scene { Bubble, Scene }

pub fn points(pairs: [(F64, F64)]) -> List<Point> { pairs.map(((x, y)) => point(x, y)) }

pub fn outline_of(corners: [(F64, F64)]) -> Outline {
  Outline.through(points(corners)) else panic("a sample's outline is simple")
}

pub fn rectangle(width: F64, height: F64) -> Outline {
  outline_of([(0.0, 0.0), (width, 0.0), (width, height), (0.0, height)])
}

// A square of side 2 with one quarter missing.
pub fn l_corners() -> List<Point> {
  points([(0.0, 0.0), (2.0, 0.0), (2.0, 1.0), (1.0, 1.0), (1.0, 2.0), (0.0, 2.0)])
}

pub fn letter_l() -> Outline { Outline.through(l_corners()) else panic("an L is simple") }

// Bubbles scattered at random, whose areas differ by a factor of up to `spread`.
pub fn scattered(outline: Outline, count: Int, spread: F64, seed: Int) -> Scene {
  var rng = random.new(seed), bubbles = List<Bubble>()
  bounds = polygon.bounds(outline.corners)
  while bubbles.size < count {
    center = bounds.low + (bounds.high - bounds.low).times(point(rng.float(), rng.float()))
    if polygon.contains(outline.corners, center) {
      bubbles.push(Bubble { name: "b{bubbles.size}", area: spread.pow(rng.float()), center })
    }
  }

  scale = outline.area() / bubbles.sum(bubble => bubble.area)
  for edit bubble in bubbles { bubble.area *= scale }
  Scene { outline, bubbles }
}

// Bubbles of one size, at these centers.
pub fn scene_of(outline: Outline, centers: [(F64, F64)]) -> Scene {
  area = outline.area() / F64(centers.size)
  bubbles = List.filled_by(centers.size, i => {
    Bubble { name: "b{i}", area, center: point(centers[i].0, centers[i].1) }
  })

  Scene { outline, bubbles }
}

// A square of side 3 with a narrow slot cut most of the way across it.
pub fn slotted() -> Outline {
  outline_of([
    (0.0, 0.0),
    (3.0, 0.0),
    (3.0, 3.0),
    (1.6, 3.0),
    (1.6, 1.0),
    (1.4, 1.0),
    (1.4, 3.0),
    (0.0, 3.0),
  ])
}

// Eight petals, with a sharp notch between each two.
pub fn flower() -> Outline {
  var corners = List<(F64, F64)>()
  for petal in 0..8 {
    for (radius, along) in [(0.55, 0.0), (1.0, 0.12), (1.08, 0.5), (1.0, 0.88)] {
      angle = (45.0 * (F64(petal) + along)).to_radians()
      corners.push((radius * angle.cos(), radius * angle.sin()))
    }
  }

  outline_of(corners)
}

// Three bubbles in an outline whose bottom runs from (0, 0) to (9, 0). Two walls rise from there to
// either side of the point (4.5, 1), which is at the station `tip`. Edge 0 is the gap between them.
pub fn spreading(outline: Outline, tip: F64, gap: F64, degrees: F64) -> Foam {
  reach = (degrees / 2.0).to_radians().tan()
  rows = [
    (2, 3, 1, outside),
    (3, 0, 0, outside),
    (0, 1, 1, outside),
    (1, 2, 2, outside),
    (0, 3, 0, 1),
    (1, 2, 1, 2),
  ]
  edges = rows.map(((from, to, left, right)) => Edge { from, to, left, right })
  stations = [4.5 - reach, 4.5 + reach, tip - gap / 2.0, tip + gap / 2.0]
  foam = Foam {
    outline: Frozen.of(outline),
    network: Network.of(edges, 3) else panic("the sample is well formed"),
    places: stations.map(station => Place.on(outline, station)),
    bulges: List.filled(6, 0.0),
  }

  expect foam.is_sound() and (outline.point_at(tip) - point(4.5, 1.0)).length() < 1e-12
  foam
}

// The same scene, with other areas.
pub fn with_areas(take scene: Scene, areas: [F64]) -> Scene {
  for i, area in areas { scene.bubbles[i].area = area }
  scene
}

// How many bubbles a generated scene has.
pub type Count = Int where 1 <= it <= 20
