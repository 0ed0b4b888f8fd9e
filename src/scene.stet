// What the artist asks for, read from JSON and checked.
import json { Json }
import ./outline { Outline }
import ./polygon { Point, point }

pub type Name = Text where is_name(it), "must be some text without control characters"
type Area = F64 where it > 0.0, "must be more than 0"

// How far an area may be from the one that was asked for, as a fraction of it.
pub type Tolerance = F64 where 0.0 < it < 1.0, "must be more than 0 and less than 1"

pub const default_tolerance = 0.001

fn is_name(text: Str) -> Bool {
  not text.is_blank()
    and not text.has_controls()
    and not text.chars.any(c => c is '\u{fffe}' | '\u{ffff}')  // XML can't hold these.
}

data SceneFile is Json {
  outline: List<[F64; 2]>,
  bubbles: List<BubbleEntry>,
  tolerance: Tolerance = default_tolerance,
  fit_areas: Bool = false,
}

data BubbleEntry is Json { name: Name, area: Area, center: [F64; 2], pinned: Bool = false }

pub data Bubble { name: Text, area: F64, center: Point, is_pinned: Bool = false }

// Everywhere else, a bubble is known by its index in `bubbles`.
pub data Scene { outline: Outline, bubbles: List<Bubble>, tolerance: Tolerance = default_tolerance }

pub type Mistake =
  | bad_outline
  | no_bubbles
  | repeated_name(Text)
  | center_outside(Text)
  | area_out_of_range(Text)
  | areas_differ(total: F64, room: F64)

pub fn Mistake.message(self) -> Text {
  match self {
    :bad_outline => "the outline must enclose a finite area, and never cross or touch itself"
    :no_bubbles => "there must be at least one bubble"
    :repeated_name(name) => "two bubbles are named {json.quote(name)}"
    :center_outside(name) => "the center of {json.quote(name)} isn't inside the outline"
    :area_out_of_range(name) => "the area of {json.quote(name)} can't be scaled to fit"
    :areas_differ(total, room) => "the areas add up to {total}, but the outline holds {room}. "
      + `To scale them, add "fit_areas": true`
  }
}

pub fn parse(source: [u8]) -> Scene {
  claim if succeeds {
    last json.decode_strict<SceneFile> returned file and is_scene_of(file, result)
  }

  scene_from(json.decode_strict<SceneFile>(source, accepts_non_finite: false))
}

fn scene_from(file: SceneFile) -> Scene {
  claim if succeeds { is_scene_of(file, result) }

  corners = file.outline.map(pair => point(pair[0], pair[1]))
  outline = Outline.through(corners) else fail Mistake.bad_outline
  if file.bubbles.is_empty() { fail Mistake.no_bubbles }

  total = file.bubbles.sum(entry => F64(entry.area))
  room = outline.area()
  if not file.fit_areas and not (room / total - 1.0).abs() <= file.tolerance {
    fail Mistake.areas_differ(total, room)
  }

  var bubbles = List<Bubble>(), names = Set<Text>()
  for at, entry in file.bubbles {
    invariant bubbles.size == at and bubbles.all_distinct(bubble => bubble.name)
    invariant every i, bubble in bubbles {
      names.has(bubble.name) and is_as_given(file, file.bubbles[i], bubble)
    }

    center = point(entry.center[0], entry.center[1])
    if names.has(entry.name) { fail Mistake.repeated_name(entry.name) }
    if not polygon.contains(outline.corners, center) { fail Mistake.center_outside(entry.name) }
    names.add(entry.name)
    area = if file.fit_areas { entry.area / total * room } else { entry.area }
    if area == 0.0 { fail Mistake.area_out_of_range(entry.name) }
    bubbles.push(Bubble { name: entry.name, area, center, is_pinned: entry.pinned })
  }

  Scene { outline, bubbles, tolerance: file.tolerance }
}

// The scene has the artist's outline, and the artist's bubbles in order. No two share a name.
spec fn is_scene_of(file: SceneFile, scene: Scene) -> Bool {
  Outline.through(file.outline.map(xy => point(xy[0], xy[1]))) is some(outline)
    and identical(scene.outline, outline)
    and identical(scene.tolerance, file.tolerance)
    and scene.bubbles.size == file.bubbles.size
    and scene.bubbles.all_distinct(bubble => bubble.name)
    and every i, bubble in scene.bubbles { is_as_given(file, file.bubbles[i], bubble) }
}

spec fn is_as_given(file: SceneFile, entry: BubbleEntry, bubble: Bubble) -> Bool {
  bubble.name == entry.name
    and bubble.is_pinned == entry.pinned
    and identical([bubble.center.x, bubble.center.y], entry.center)
    and (file.fit_areas or identical(bubble.area, entry.area))
}

// The areas to aim for. They share out any difference between the bubbles' total and the outline's
// area, so that they fill it exactly.
pub fn Scene.filling_areas(self) -> List<F64> {
  scale = @outline.area() / @bubbles.sum(bubble => bubble.area)
  @bubbles.map(bubble => bubble.area * scale)
}

// Whether these are the names of these bubbles, in the same order.
pub spec fn are_names_of(scene: Scene, bubbles: [Int], names: [Text]) -> Bool {
  names.size == bubbles.size and every i, index in bubbles {
    scene.bubbles.get(index) is some(bubble) and names[i] == bubble.name
  }
}
