import math { pi }
import ./polygon { point }
import ./samples { rectangle, scene_of }

fn draw(scene: Scene) -> Text {
  svg(scene, settle.settle(scene) else panic("it has a layout"))
}

test "numbers lose only the zeros after the point" {
  expect [100.0, 0.25, 2.0004].map(x => trimmed(x, 3)) == ["100", "0.25", "2"]
  expect trimmed(100.0, 0) == "100"
}

test "a curve follows its arc" {
  half = Arc { from: point(1.0, 0.0), to: point(-1.0, 0.0), bulge: pi / 2.0 }
  var from = half.from
  for curve in Pen { places: 9 }.path([half]).split('C').list()[1..] {
    numbers = curve.words().map(word => word.to_float() else panic("it's a number"))
    [a, b, to] = numbers.chunks(2).map(pair => point(pair[0], pair[1])) else panic("it's a cubic")
    spot = (from * 27.0 + a * 27.0 + b * 9.0 + to) / 64.0  // A quarter of the way along.
    expect spot.y > 0.0 and spot.length().is_near(1.0, 1e-6)
    from = to
  }

  expect (from - half.to).length() < 1e-9
}

test "each bubble is drawn with its name, pressure and neighbors" {
  var scene = scene_of(rectangle(3.0, 1.0), [(0.5, 0.5), (1.5, 0.5), (2.5, 0.5)])
  scene.bubbles[0].name = "<a&b>"
  drawing = draw(scene)
  expect drawing.count("id='bubble-") == 3
  expect drawing.contains("<title>b1; pressure 0; next to &lt;a&amp;b&gt;, b2</title>")
  expect drawing.contains(">next to b1</text>")
}

test "a lone bubble fills the outline" {
  drawing = draw(scene_of(rectangle(3.0, 1.0), [(0.5, 0.5)]))
  expect drawing.contains("d='M0 0L3 0L3 1L0 1L0 0Z'><title>b0; pressure 0; no neighbors</title>")
  expect drawing.contains("<title>Settled foam</title>")
}
