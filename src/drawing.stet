// Draws a foam as SVG, in the artist's own coordinates.
import markup
import ./arc { Arc }
import ./outcome { Outcome }
import ./polygon { Point }
import ./scene { Scene, are_names_of }

const longer_side_pixels = 1000.0

// Arcs are drawn as Bézier curves, since renderers lose precision on SVG's own arcs when they're
// nearly straight. One with at most this bulge is within a millionth of its radius of the arc.
const largest_curve_bulge = 0.3

// A label moves off its bubble's center if that's within this share of its width from the border.
// It then goes in the roomiest spot along this many rows.
const label_clearance = 0.1
const label_rows = 32

const low_pressure_color = [214.0, 238.0, 248.0]
const high_pressure_color = [246.0, 178.0, 208.0]

// All that a drawing says about a foam, before it's written as SVG.
pub type Drawing {
  pub readonly title: Text,
  pub readonly ink: Text,
  pub readonly shapes: List<Shape>,
  pub readonly walls: List<Arc>,
}

pub data Shape {
  name: Text,
  is_pinned: Bool,
  pressure: F64,
  neighbors: List<Text>,
  border: List<Arc>,
}

pub fn Drawing.of(scene: Scene, outcome: Outcome) -> Drawing {
  proved require outcome.layout.cells.size == scene.bubbles.size
  claim depicts(result, scene, outcome)

  is_settled = outcome.verdict.is_settled()
  Drawing {
    title: if is_settled { "Settled foam" } else { "Foam that did not settle" },
    ink: if is_settled { "#27506b" } else { "#c62828" },
    shapes: List.filled_by(scene.bubbles.size, i => {
      cell = outcome.layout.cells[i]
      Shape {
        name: scene.bubbles[i].name,
        is_pinned: scene.bubbles[i].is_pinned,
        pressure: cell.pressure,
        neighbors: cell.neighbors.map(neighbor => scene.bubbles[neighbor].name),
        border: cell.border,
      }
    }),
    walls: outcome.layout.walls.map(wall => wall.arc),
  }
}

// A foam is titled as settled, or else drawn in red, by its verdict. Every wall is drawn, and each
// bubble has its own shape and captions.
pub spec fn depicts(drawing: Drawing, scene: Scene, outcome: Outcome) -> Bool {
  layout = outcome.layout
  (drawing.title == "Settled foam") == outcome.verdict.is_settled()
    and (drawing.ink == "#c62828") != outcome.verdict.is_settled()
    and identical(drawing.walls, layout.walls.map(wall => wall.arc))
    and drawing.shapes.size == scene.bubbles.size
    and drawing.shapes.size == layout.cells.size
    and every i, shape in drawing.shapes {
      shape.name == scene.bubbles[i].name
        and shape.is_pinned == scene.bubbles[i].is_pinned
        and identical(shape.border, layout.cells[i].border)
        and identical(shape.pressure, layout.cells[i].pressure)
        and are_names_of(scene, layout.cells[i].neighbors, shape.neighbors)
    }
}

// Writes coordinates to a fixed number of decimal places.
data Pen { places: Int }

// The places are enough for a millionth of the smallest bubble's width.
fn Pen.for_scene(scene: Scene) -> Pen {
  smallest = scene.bubbles.map(bubble => bubble.area).min() else panic("a scene has bubbles")
  Pen { places: (6.0 - smallest.sqrt().log10()).ceil().to_int_clamped(0, 100) }
}

fn Pen.number(self, x: F64) -> Text { trimmed(x, @places) }

fn Pen.point(self, at: Point) -> Text { "{@number(at.x)} {@number(at.y)}" }

fn trimmed(x: F64, places: Int) -> Text {
  var text = x.to_fixed(places)
  while text.has('.') and (text.ends_with("0") or text.ends_with(".")) { _ = text.pop() }
  text
}

// Path data for a chain of arcs.
fn Pen.path(self, arcs: [Arc]) -> Text {
  var path = "M{@point(arcs[0].from)}"
  for whole in arcs {
    count = (whole.bulge.abs() / largest_curve_bulge).ceil().to_int_clamped(0)
    if count == 0 { path.add("L{@point(whole.to)}") }
    for i in 0..count {
      piece = Arc {
        from: whole.point_along(F64(i) / F64(count)),
        to: whole.point_along(F64(i + 1) / F64(count)),
        bulge: whole.bulge / F64(count),
      }

      handle = piece.chord() / (3.0 * (piece.bulge / 2.0).cos().powi(2))
      first = piece.from + piece.heading() * handle
      second = piece.to + piece.reversed().heading() * handle
      path.add("C{@point(first)} {@point(second)} {@point(piece.to)}")
    }
  }

  path
}

// Gives each pressure its color. A shot uses its first frame's throughout.
pub type Palette { top_pressure: F64 }

pub fn Palette.of(scene: Scene, outcome: Outcome) -> Palette {
  // Differences that are far below a bubble's own curvature shouldn't fill the range of colors.
  highest = outcome.layout.cells.map(cell => cell.pressure).max() else 0.0
  Palette { top_pressure: max(highest, 1.0 / scene.outline.area().sqrt()) }
}

fn Palette.color(self, pressure: F64) -> Text {
  // A later frame may pass the top. The pink then goes on deepening, but stops well short of red.
  ratio = pressure / @top_pressure
  share = if ratio > 1.0 { 2.0 - 1.0 / ratio } else { ratio }
  var text = "#"
  for i, low in low_pressure_color {
    text.add((low + (high_pressure_color[i] - low) * share).round().to_int_clamped(0, 255).hex(2))
  }

  text
}

// A bubble's name, pressure and neighbors.
fn captions(scene: Scene, shape: Shape) -> [Text; 3] {
  // Pressures are about one over a bubble's width, so this shows three digits or so.
  typical_width = (scene.outline.area() / F64(scene.bubbles.size)).sqrt()
  places = (3.0 + typical_width.log10()).round().to_int_clamped(0, 100)
  [
    shape.name + if shape.is_pinned { " (pinned)" } else { "" },
    "pressure {trimmed(shape.pressure, places)}",
    if shape.neighbors.is_empty() {
      "no neighbors"
    } else {
      "next to {shape.neighbors.join(", ")}"
    },
  ]
}

// The center of area may be outside a bubble that wraps around a notch or a neighbor.
fn label_spot(border: [Arc]) -> Point {
  center = arc.center(border)
  corners = border.flat_map(side => List.filled_by(16, i => side.point_along(F64(i) / 16.0)))
  if polygon.clearance(corners, center) >= label_clearance * arc.area(border).sqrt() {
    return center
  }

  spots = [center] + polygon.spots_inside(corners, label_rows)
  spots.max_by(spot => polygon.clearance(corners, spot)) else panic("the center is among them")
}

// A label is laid out for a bubble 100 units wide, and then scaled to its own.
fn label(pen: Pen, border: [Arc], captions: [Text; 3]) -> Html {
  var lines = List<Html>()
  for i, (y, size) in [(-6, 20.0), (9, 10.0), (20, 7.0)] {
    fitted = trimmed(min(size, 150.0 / F64(captions[i].char_count())), 2)
    lines.push("<text y='{y}' font-size='{fitted}'>{captions[i]}</text>")
  }

  spot = pen.point(label_spot(border))
  scale = pen.number(arc.area(border).sqrt() / 100.0)
  "<g transform='translate({spot}) scale({scale})'>{lines}</g>\n"
}

pub fn Drawing.svg(self, scene: Scene, palette: Palette) -> Text {
  pen = Pen.for_scene(scene)
  line_width = (scene.outline.area() / F64(@shapes.size)).sqrt() / 70.0
  var bubbles = List<Html>(), labels = List<Html>()
  for i, shape in @shapes {
    lines = captions(scene, shape)
    fill = palette.color(shape.pressure)
    bubbles.push("""
      <path id='bubble-{i}' fill='{fill}' d='{pen.path(shape.border)}Z'><title>{lines.join("; ")}</title></path>

      """)
    labels.push(label(pen, shape.border, lines))
  }

  var walls = List<Html>()
  for wall in @walls { walls.push("<path d='{pen.path([wall])}'/>\n") }

  bounds = polygon.bounds(scene.outline.corners)
  corner = bounds.low - polygon.point(line_width, line_width) * 4.0
  size = bounds.high - bounds.low + polygon.point(line_width, line_width) * 8.0
  pixels = size * (longer_side_pixels / size.max_abs_component())
  outline = scene.outline.corners.map(at => pen.point(at)).join(" ")
  page: Html = """
    <svg xmlns='http://www.w3.org/2000/svg' width='{trimmed(pixels.x, 2)}' height='{trimmed(pixels.y, 2)}' viewBox='{pen.point(corner)} {pen.point(size)}'>
    <title>{@title}</title>
    <g id='bubbles'>
    {bubbles}</g>
    <g id='walls' fill='none' stroke='{@ink}' stroke-width='{pen.number(line_width)}' stroke-linecap='round'>
    {walls}</g>
    <polygon id='outline' fill='none' stroke='{@ink}' stroke-width='{pen.number(2.0 * line_width)}' stroke-linejoin='round' points='{outline}'/>
    <g id='labels' fill='#16303f' font-family='sans-serif' text-anchor='middle' pointer-events='none'>
    {labels}</g>
    </svg>

    """
  page.xml()
}
