import math { pi }
import ./foam { Place }
import ./network { Edge, Network, outside }
import ./samples { letter_l, scene_of }

test "a foam that's balanced on a saddle isn't at rest" {
  // Three quarters of a disc, around the L's inner corner. Any slip to one side shortens its wall.
  var scene = scene_of(letter_l(), [(0.8, 0.8), (0.2, 0.2)])
  area = 0.75 * pi * 0.5 * 0.5
  (scene.bubbles[0].area, scene.bubbles[1].area) = (area, 3.0 - area)
  edges = [(1, 0, 0, 1), (0, 1, 0, outside), (1, 0, 1, outside)].map(
    ((from, to, left, right)) => Edge { from, to, left, right }
  )
  saddle = Foam {
    outline: Frozen.of(scene.outline),
    network: Network.of(edges, 2) else panic("the sample is well formed"),
    places: [3.5, 4.5].map(station => Place.on(scene.outline, station)),
    bulges: [0.75 * pi, 0.0, 0.0],
  }

  expect saddle.is_sound()
  relaxed = relax(scene, saddle)
  expect not relaxed.is_at_rest or relaxed.foam.wall_length() < 0.99 * saddle.wall_length()
}
