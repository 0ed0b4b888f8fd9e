import math { pi }
import ./laws
import ./polygon { point }
import ./samples { flower, letter_l, rectangle, scattered, scene_of, slotted }
import ./scene { Bubble }
import ./solving { outcome_of }

fn draw(scene: Scene) -> Text {
  outcome = outcome_of(scene)
  Drawing.of(scene, outcome).svg(scene, Palette.of(scene, outcome))
}

test "numbers lose only the zeros after the point" {
  expect [100.0, 0.25, 2.0004].map(x => trimmed(x, 3)) == ["100", "0.25", "2"]
  expect trimmed(100.0, 0) == "100"
}

test "a curve follows its arc" {
  half = Arc { from: point(1.0, 0.0), to: point(-1.0, 0.0), bulge: pi / 2.0 }
  var from = half.from
  for curve in Pen { places: 9 }.path([half]).split('C').list()[1..] {
    numbers = curve.words().map(word => word.to_float() else panic("it's a number"))
    [a, b, to] = numbers.chunks(2).map(pair => point(pair[0], pair[1])) else panic("it's a cubic")
    spot = (from * 27.0 + a * 27.0 + b * 9.0 + to) / 64.0  // A quarter of the way along.
    expect spot.y > 0.0 and spot.length().is_near(1.0, 1e-6)
    from = to
  }

  expect (from - half.to).length() < 1e-9
}

test "each bubble is drawn with its name, pressure and neighbors" {
  var scene = scene_of(rectangle(3.0, 1.0), [(0.5, 0.5), (1.5, 0.5), (2.5, 0.5)])
  scene.bubbles[0].name = "<a&b>"
  drawing = draw(scene)
  expect drawing.count("id='bubble-") == 3
  expect drawing.contains("<title>b1; pressure 0; next to &lt;a&amp;b&gt;, b2</title>")
  expect drawing.contains(">next to b1</text>")
}

test "a lone bubble fills the outline" {
  drawing = draw(scene_of(rectangle(3.0, 1.0), [(0.5, 0.5)]))
  expect drawing.contains("d='M0 0L3 0L3 1L0 1L0 0Z'><title>b0; pressure 0; no neighbors</title>")
  expect drawing.contains("<title>Settled foam</title>")
}

// The value of one attribute on each line of a layer.
fn read_layer(drawing: Str, layer: Str, attribute: Str) -> List<Text> {
  inside = drawing.cut_text("<g id='{layer}'").1 else panic("the layer is there")
  inside.cut_text("\n</g>").0.lines()[1..].map(line => {
    value = line.cut_text(" {attribute}='").1 else panic("each line has it")
    "{value.cut('\'').0}"
  })
}

fn read_points(path: Str) -> List<Point> {
  numbers = path.split_in(ascii_set("MLCZ ,()")).filter_map(word => word.to_float())
  numbers.chunks(2).map(pair => point(pair[0], pair[1]))
}

test "the SVG has every wall, and each bubble's own shape and label, settled or not" {
  var scene = scattered(rectangle(3.0, 2.0), 9, 10.0, 2)
  is_settled = each(true, false)
  if not is_settled {
    scene.bubbles[0] = Bubble { ..scene.bubbles[0], center: point(0.01, 0.01), is_pinned: true }
  }

  outcome = outcome_of(scene, attempts: 1)
  drawing = Drawing.of(scene, outcome).svg(scene, Palette.of(scene, outcome))
  expect drawing.contains("<title>Settled foam</title>") == is_settled
  expect drawing.contains("<title>Foam that did not settle</title>") != is_settled
  expect drawing.count("stroke='#c62828'") == if is_settled { 0 } else { 2 }

  walls = read_layer(drawing, "walls", "d").map(path => read_points(path))
  expect walls.size == outcome.layout.walls.size
  for i, wall in outcome.layout.walls {
    expect (walls[i][0] - wall.arc.from).length() < 1e-6
    expect (walls[i][walls[i].size - 1] - wall.arc.to).length() < 1e-6
  }

  expect read_layer(drawing, "bubbles", "id") == List.filled_by(9, i => "bubble-{i}")
  paths = read_layer(drawing, "bubbles", "d")
  labels = read_layer(drawing, "labels", "transform")
  for i, cell in outcome.layout.cells {
    expect paths[i] == "{Pen.for_scene(scene).path(cell.border)}Z"
    expect (read_points(labels[i].cut(')').0)[0] - arc.center(cell.border)).length() < 1e-6

    name = if scene.bubbles[i].is_pinned { "b{i} (pinned)" } else { "b{i}" }
    pressure = "pressure {trimmed(cell.pressure, 3)}"
    beside = "next to {cell.neighbors.map(other => "b{other}").join(", ")}"
    expect drawing.contains("d='{paths[i]}'><title>{name}; {pressure}; {beside}</title>")
    label = drawing.cut_text(labels[i]).1?.cut('\n').0 else panic("it's there")
    expect [name, pressure, beside].all(caption => label.contains(">{caption}</text>"))
  }
}

fn read_label_spots(drawing: Str) -> List<Point> {
  read_layer(drawing, "labels", "transform").map(text => read_points(text.cut(')').0)[0])
}

test "a bubble that wraps around a slot isn't labeled in the slot" {
  [spot] = read_label_spots(draw(scene_of(slotted(), [(0.5, 0.5)]))) else panic("there's one")
  expect polygon.contains(slotted().corners, spot)
}

type Count = Int where 1 <= it <= 8

test "each label is on its own bubble, and clear of its border" (
  shape: u8,
  count: Count,
  is_uneven: Bool,
  seed: u16,
) {
  outline = [rectangle(3.0, 2.0), letter_l(), slotted(), flower()][Int(shape) % 4]
  scene = scattered(outline, count, if is_uneven { 100.0 } else { 2.0 }, seed)
  outcome = outcome_of(scene)
  spots = read_label_spots(Drawing.of(scene, outcome).svg(scene, Palette.of(scene, outcome)))
  for i, cell in outcome.layout.cells {
    border = laws.traced(cell.border)
    expect polygon.contains(border, spots[i])
    if outcome.verdict.is_settled() {
      expect border.all(at => (at - spots[i]).length() > 0.09 * scene.bubbles[i].area.sqrt())
    }
  }
}

test "a pressure above the palette's top is pinker still, and never red" {
  colors = [0.0, 1.0, 2.0, 4.0, 20.0, 1e300].map(p => Palette { top_pressure: 2.0 }.color(p))
  expect colors == ["#d6eef8", "#e6d0e4", "#f6b2d0", "#ff94bc", "#ff7cac", "#ff76a8"]
}
