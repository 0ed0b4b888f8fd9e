import ./laws
import ./layout { Layout }
import ./outcome { Outcome }
import ./relax
import ./samples { letter_l, outline_of, rectangle, scattered, scene_of, spreading }
import ./scene { Scene }
import ./solving { guess }
import ./verdict

test "a swap of any kind leaves a sound foam, and moves only the edge's own junctions" {
  scene = scattered(rectangle(3.0, 2.0), 12, 3.0, 1)
  before = guess(scene)
  var kinds = Set<(Bool, Int)>()
  for edge in 0..before.bulges.size {
    var foam = copy before
    if not try_swap(edit foam, edge) {
      expect foam == before
      continue
    }

    kinds.add((before.network.is_wall(2 * edge), before.bubbles_around(2 * edge).size))
    expect foam.is_sound()
    expect foam.length(2 * edge) <= before.length(2 * edge) * 1.000001
    ends = [before.network.start(2 * edge), before.network.end(2 * edge)]
    for junction, place in before.places {
      expect ends.has(junction) or foam.places[junction] == place
    }
  }

  // These are a wall inside the foam, a wall that ends on the outline, and a stretch of outline.
  expect kinds.has((true, 4)) and kinds.has((true, 3)) and kinds.has((false, 3))
}

test "a swap that has no room is refused, and changes nothing" {
  scene = scattered(rectangle(3.0, 2.0), 12, 3.0, 1)
  var before = guess(scene)
  for edit bulge in before.bulges { bulge = 3.0 }  // Every wall now loops across its neighbors.
  edge = each(0..before.bulges.size)
  var foam = copy before
  expect not try_swap(edit foam, edge) and foam == before
}

test "a bubble lifts off the outline, though its walls lean together there" {
  var foam = spreading(rectangle(9.0, 1.0), 14.5, 0.005, 60.0)
  bulge = 30.0.to_radians() + each(-0.03, 0.0, 0.03)
  (foam.bulges[4], foam.bulges[5]) = (bulge, -bulge)
  expect foam.is_sound() and foam.has_vanished(0, [1.0; 3])
  expect try_swap(edit foam, 0) and foam.is_sound()
  expect [foam.network.left(0), foam.network.right(0)].sorted() == [0, 2]
}

test "a wall that shrinks to nothing is swapped" {
  // Bubbles 0 and 1 start out touching, between 2 and 3. As they shrink, 2 and 3 meet.
  var scene = scene_of(rectangle(2.0, 2.0), [(0.7, 1.0), (1.3, 1.0), (1.0, 0.1), (1.0, 1.9)])
  foam = guess(scene)
  for i, area in [0.2, 0.2, 1.8, 1.8] { scene.bubbles[i].area = area }
  relaxed = relax.relax(scene, foam)
  before = Layout.of(foam, scene.filling_areas(), relaxed.pressures)
  after = Layout.of(relaxed.foam, scene.filling_areas(), relaxed.pressures)
  expect before.cells[0].neighbors == [1, 2, 3] and before.cells[2].neighbors == [0, 1]
  expect after.cells[0].neighbors == [2, 3] and after.cells[2].neighbors == [0, 1, 3]
  expect relaxed.is_at_rest and relaxed.swaps == 1
  laws.expect_areas(scene, after)
  laws.expect_soap(scene, after)
}

// For each pair of regions, the number of edges between them.
fn contacts(foam: Foam) -> Map<List<Int>, Int> {
  var counts = Map<List<Int>, Int>()
  for edge in 0..foam.network.edge_count() {
    counts.increment([foam.network.left(2 * edge), foam.network.right(2 * edge)].sorted())
  }

  counts
}

type Choices = List<u8> where it.size <= 40

test "any run of swaps keeps the bubbles tiling, and trades one contact for another each time" (
  choices: Choices,
  is_notched: Bool,
  seed: u8,
) {
  scene = scattered(if is_notched { letter_l() } else { rectangle(3.0, 2.0) }, 8, 3.0, seed)
  var foam = guess(scene)
  var expected = contacts(foam)
  for choice in choices {
    dart = 2 * (Int(choice) % foam.network.edge_count())
    parted = [foam.network.left(dart), foam.network.right(dart)].sorted()
    joined = [foam.network.behind(dart), foam.network.behind(dart + 1)].sorted()
    if try_swap(edit foam, dart / 2) {
      expected[parted] -= 1
      expected.increment(joined)
      expected.retain((_, count) => count > 0)
    }

    expect foam.is_sound() and contacts(foam) == expected
  }

  laws.expect_tiling(scene, Layout.of(foam, scene.filling_areas(), scene.bubbles.map(_ => 0.0)))
}

test "a swap never pushes one wall's end past another" {
  scene = scattered(rectangle(3.0, 2.0), 8, 3.0, 7)
  var foam = guess(scene)
  expect try_swap(edit foam, 10) and try_swap(edit foam, 0)
  laws.expect_tiling(scene, Layout.of(foam, scene.filling_areas(), scene.bubbles.map(_ => 0.0)))
}

// How many edges were swapped inside the foam, onto the outline and off it.
data Tally { inside: Int = 0, onto: Int = 0, off: Int = 0 }

fn Tally.note(edit self, before: Foam, after: Foam) {
  for edge in 0..before.network.edge_count() {
    dart = 2 * edge
    if before.network.left(dart) == after.network.left(dart) { continue }
    match (before.network.is_wall(dart), after.network.is_wall(dart)) {
      (true, true) => @inside += 1
      (true, false) => @onto += 1
      (false, _) => @off += 1
    }
  }
}

// The scene at one frame of a film in which its bubbles swell and shrink out of step.
fn breathing(take scene: Scene, frame: Int) -> Scene {
  shares = List.filled_by(scene.bubbles.size, i => {
    swell = (F64(frame) * (0.1 + 0.01 * F64(i))).sin()
    3.0.pow(if i % 2 == 0 { swell } else { -swell })
  })

  room = scene.outline.area()
  for i, edit bubble in scene.bubbles { bubble.area = room * shares[i] / shares.sum() }
  scene
}

// A first guess is close to its settled foam, so a whole run seldom swaps. Here each frame goes on
// from the foam of the one before, and gets no second attempt.
test "a foam that's kept on the move makes every kind of swap, and keeps every law" {
  set_time_limit(120s)
  outline = each(outline_of([(0.0, 0.0), (4.0, 0.0), (1.0, 2.0)]), rectangle(3.0, 2.0))
  var tally = Tally {}, jams = 0
  for seed in 0..6 {
    still = scattered(outline, 20, 1.0, seed)
    var foam = guess(still)
    for frame in 0..40 {
      scene = breathing(still, frame)
      relaxed = relax.relax(scene, foam)
      layout = Layout.of(relaxed.foam, scene.filling_areas(), relaxed.pressures)
      expect relaxed.foam.is_sound()

      // Two walls can meet in their middles and jam, but no swap that's due may be what's stuck.
      expect layout.swaps_due == []
      if not relaxed.is_at_rest {
        laws.expect_tiling(scene, layout)
        jams += 1
        break
      }

      outcome = Outcome { layout, verdict: verdict.judge(scene, layout, true) }
      laws.expect_settled_soap(scene, outcome)
      tally.note(foam, relaxed.foam)
      foam = relaxed.foam
    }
  }

  expect jams <= 3  // That's out of up to 240 frames.
  expect tally.inside >= 80 and tally.onto >= 5 and tally.off >= 3
}
