import ./foam { Foam }
import ./samples { rectangle, scene_of }
import ./solving { guess }

fn halves() -> Scene { scene_of(rectangle(2.0, 1.0), [(0.5, 0.5), (1.5, 0.5)]) }

fn lay_out(scene: Scene, change: fn(edit Foam)) -> Layout {
  var foam = guess(scene)
  change(edit foam)
  Layout.of(foam, scene.filling_areas(), scene.bubbles.map(_ => 1.0))
}

test "a foam at rest with the right areas is settled" {
  layout = lay_out(halves(), _ => {})
  scene = Scene { ..halves(), tolerance: 0.01 }
  expect layout.cells.map(cell => cell.neighbors) == [[1], [0]]
  expect judge(scene, layout, true).is_settled()
  expect judge(scene, layout, false).flaws == [:still_moving]
}

test "an area that's too large, too small or not a number is a flaw" {
  bulge = each(0.2, -0.2, F64.nan())
  layout = lay_out(halves(), foam => foam.bulges[0] = bulge)
  expect judge(halves(), layout, true).flaws == [:wrong_area(0), :wrong_area(1)]
}

test "a wall that has shrunk to nothing is a flaw" {
  scene = scene_of(rectangle(2.0, 2.0), [(0.5, 0.5), (1.5, 0.5), (0.5, 1.5), (1.5, 1.5)])
  layout = lay_out(scene, foam => {
    for i, edit place in foam.places {
      if place.station is none { (place.at.x, place.at.y) = (1.0 + F64(i) * 1e-4, 1.0) }
    }
  })

  [flaw] = judge(Scene { ..scene, tolerance: 0.1 }, layout, true).flaws else panic("one is short")
  expect flaw is :swap_due(0, 3) | :swap_due(1, 2)
  expect Flaw.swap_due(0, outside).message(scene)
    == `the wall between "b0" and the outline is still due to be swapped`
}
