import ./samples { rectangle, scattered, scene_of, slotted }
import ./solving { guess }

test "the first guess has about the right areas" {
  scene = scattered(rectangle(3.0, 2.0), each(2, 3, 20), 20.0, each(0..4))
  foam = guess(scene)
  for i, bubble in scene.bubbles {
    expect (arc.area(foam.border(i)) / bubble.area).is_near(1.0, 0.01)
  }
}

test "bubbles start near their centers" {
  scene = scene_of(rectangle(2.0, 2.0), [(0.4, 0.4), (1.6, 0.4), (0.4, 1.6), (1.6, 1.6)])
  foam = guess(scene)
  for i, bubble in scene.bubbles {
    expect (arc.center(foam.border(i)) - bubble.center).length() < 0.2
  }
}

test "centers may be in a row, or all in one spot" {
  row = guess(scene_of(rectangle(3.0, 1.0), [(0.5, 0.5), (1.5, 0.5), (2.5, 0.5)]))
  expect row.wall_length().is_near(2.0, 0.01)
  expect guess(scene_of(rectangle(2.0, 2.0), [(1.0, 1.0); 7])).network.bubble_count() == 7
  expect guess(scene_of(rectangle(2.0, 2.0), [(1e-9, 1e-9); 40])).network.bubble_count() == 40
}

test "a foam whose wall pokes out of the outline isn't sound" {
  var foam = guess(scene_of(rectangle(2.0, 4.0), [(0.5, 2.0), (1.5, 2.0)]))
  foam.bulges[0] = 0.8
  expect foam.is_sound()
  foam.bulges[0] = 1.0
  expect not foam.is_sound()
}

test "a cell that reaches across a slot keeps only one piece" {
  scene = scattered(slotted(), each(2, 6, 20), 3.0, each(0..3))
  sketch = Sketch.of(scene.outline, choose_sites(scene, 0))
  split = sketch.foam(Frozen.of(scene.outline), scene.bubbles.size) else panic("it's a network")
  expect split.is_sound() == strays(split).is_empty()
  expect pieces(guess(scene)).size == scene.bubbles.size
}
