// What the artist asks for, read from JSON and checked.
import json { Json }
import ./keys { Key, Track }
import ./outline { Outline }
import ./polygon { Point, point }

pub type Name = Text where is_name(it), "must be some text without control characters"
type Area = F64 where it > 0.0, "must be more than 0"

// How far an area may be from the one that was asked for, as a fraction of it.
pub type Tolerance = F64 where 0.0 < it < 1.0, "must be more than 0 and less than 1"

pub const default_tolerance = 0.001

const most_frames = 9999

pub type Frames = Int where 1 <= it <= most_frames
type FrameCount = F64 where is_frame(it, 1, most_frames), "must be a whole number from 1 to 9999"

fn is_frame(number: F64, first: Int, last: Int) -> Bool {
  F64(first) <= number <= F64(last) and number == number.floor()
}

fn is_name(text: Str) -> Bool {
  not text.is_blank()
    and not text.has_controls()
    and not text.chars.any(c => c is '\u{fffe}' | '\u{ffff}')  // XML can't hold these.
}

data SceneFile {
  outline: List<[F64; 2]>,
  bubbles: List<BubbleEntry>,
  tolerance: Tolerance = default_tolerance,
  fit_areas: Bool = false,
  frames: FrameCount? = none,
  is_loop: Bool? = none,
}

SceneFile is Json {
  null_is_none = false
  is_loop as "loop"
}

data BubbleEntry {
  name: Name,
  area: Area,
  center: [F64; 2],
  pinned: Bool = false,
  keys: List<KeyEntry>? = none,
}

BubbleEntry is Json { null_is_none = false }

// These are checked once they're read, so that a message can name the bubble or the frame.
data KeyEntry is Json { frame: F64?, area: F64?, center: [F64; 2]? }

pub data Bubble { name: Text, area: F64, center: Point, is_pinned: Bool = false }

// Everywhere else, a bubble is known by its index in `bubbles`.
pub data Scene {
  outline: Outline,
  bubbles: List<Bubble>,
  tolerance: Tolerance = default_tolerance,
  animation: Animation? = none,  // If there's one, the bubbles above are frame 1's.
}

// There's a motion for each bubble. Its areas are the artist's, before any scaling.
pub data Animation { frames: Frames, fit_areas: Bool, is_loop: Bool, motions: List<Motion> }
pub data Motion { area: Track, x: Track, y: Track }

pub type Mistake =
  | bad_outline
  | no_bubbles
  | repeated_name(Text)
  | center_outside(Text)
  | area_out_of_range(Text)
  | areas_differ(total: F64, room: F64)
  | no_area(Text)
  | loop_without_frames
  | bad_key(bubble: Text, KeyMistake)
  | in_frame(Int, Mistake)

pub table KeyMistake | message: Str {
  no_frames          | `has keys, but the scene has no "frames"`
  out_of_range       | "has a key whose frame isn't a whole number from 2 to the scene's last"
  out_of_order       | "has keys whose frames don't rise"
  empty              | "has a key that gives neither an area nor a center"
  unpinned           | "has a key that gives a center, but isn't pinned"
  ends_loop          | "has a key at the last frame, which in a loop is frame 1 again"
}

pub fn Mistake.message(self) -> Text {
  match self {
    :bad_outline => "the outline must enclose a finite area, and never cross or touch itself"
    :no_bubbles => "there must be at least one bubble"
    :repeated_name(name) => "two bubbles are named {json.quote(name)}"
    :center_outside(name) => "the center of {json.quote(name)} isn't inside the outline"
    :area_out_of_range(name) => "the area of {json.quote(name)} can't be scaled to fit"
    :areas_differ(total, room) => "the areas add up to {total}, but the outline holds {room}. "
      + `To scale them, add "fit_areas": true`
    :no_area(name) => "the area of {json.quote(name)} must be more than 0"
    :loop_without_frames => `the scene gives "loop", but has no "frames"`
    :bad_key(name, mistake) => "{json.quote(name)} {mistake.message}"
    :in_frame(frame, mistake) => "frame {frame}: {mistake.message()}"
  }
}

pub fn parse(source: [u8]) -> Scene {
  claim if succeeds {
    last json.decode_strict<SceneFile> returned file
      and is_scene_of(file, result)
      and result.animation?.frames == file.frames?.to_int()
      and (result.animation?.is_loop == true) == (file.is_loop == true)
  }

  file = json.decode_strict<SceneFile>(source, accepts_non_finite: false)
  animation = animation_from(file) else return scene_from(file)
  first = scene_from(file) catch mistake { fail Mistake.in_frame(1, mistake) }
  for frame in 2..=animation.frames {
    _ = first.at_frame(animation, frame) catch mistake { fail Mistake.in_frame(frame, mistake) }
  }

  Scene { ..first, animation }
}

fn scene_from(file: SceneFile) -> Scene {
  claim if succeeds { is_scene_of(file, result) }

  corners = file.outline.map(pair => point(pair[0], pair[1]))
  outline = Outline.through(corners) else fail Mistake.bad_outline
  if file.bubbles.is_empty() { fail Mistake.no_bubbles }

  bubbles = file.bubbles.map(entry => Bubble {
    name: entry.name,
    area: entry.area,
    center: point(entry.center[0], entry.center[1]),
    is_pinned: entry.pinned,
  })

  checked_frame(Scene { outline, bubbles, tolerance: file.tolerance }, file.fit_areas)
}

// Checks what a still or a frame asks for, and scales its areas if they're to be fitted. Of several
// mistakes, the user is told of the first, so the order of these checks shows.
//
// A later frame passes frame 1's bubbles as `passed`. Its names, and any center that hasn't moved,
// are known to be good, and checking them again in each of thousands of frames would be slow.
fn checked_frame(take scene: Scene, fit_areas: Bool, passed: [Bubble] = []) -> Scene {
  claim if succeeds { is_as_asked(old scene, fit_areas, result) }
  claim if succeeds and passed.is_empty() { result.bubbles.all_distinct(bubble => bubble.name) }

  if scene.bubbles.first_where(bubble => not bubble.area > 0.0) is some(bubble) {
    fail Mistake.no_area(bubble.name)
  }

  (total, room) = (scene.bubbles.sum(bubble => bubble.area), scene.outline.area())
  if not fit_areas and not (room / total - 1.0).abs() <= scene.tolerance {
    fail Mistake.areas_differ(total, room)
  }

  var names = Set<Text>()
  for i, edit bubble in scene.bubbles {
    // `names` has those so far, and they all differ.
    invariant if passed.is_empty() {
      scene.bubbles[..i].all_distinct(done => done.name)
        and every done in scene.bubbles[..i] { names.has(done.name) }
    }

    if passed.is_empty() {
      if names.has(bubble.name) { fail Mistake.repeated_name(bubble.name) }
      names.add(bubble.name)
    }

    is_new_center = passed.is_empty() or bubble.center != passed[i].center
    if is_new_center and not polygon.contains(scene.outline.corners, bubble.center) {
      fail Mistake.center_outside(bubble.name)
    }

    if fit_areas {
      bubble.area = bubble.area / total * room
      if not bubble.area > 0.0 { fail Mistake.area_out_of_range(bubble.name) }
    }
  }

  scene
}

// Whether a scene is the one that was asked for, but for any scaling of its areas.
spec fn is_as_asked(asked: Scene, fit_areas: Bool, scene: Scene) -> Bool {
  identical(scene.outline, asked.outline)
    and identical(scene.tolerance, asked.tolerance)
    and scene.bubbles.size == asked.bubbles.size
    and every i, bubble in scene.bubbles {
      identical(bubble, Bubble { ..asked.bubbles[i], area: bubble.area })
        and (fit_areas or identical(bubble.area, asked.bubbles[i].area))
    }
}

fn animation_from(file: SceneFile) -> Animation? {
  some(count) = file.frames else {
    if file.is_loop is not none { fail Mistake.loop_without_frames }
    keyed = try file.bubbles.first_where(entry => entry.keys is not none)
    fail Mistake.bad_key(keyed.name, :no_frames)
  }

  frames = count.to_int() else panic("a count of frames is in range")
  is_loop = file.is_loop else false
  motions = file.bubbles.map(entry => {
    motion_from(entry, frames, is_loop) catch mistake { fail Mistake.bad_key(entry.name, mistake) }
  })

  Animation { frames, fit_areas: file.fit_areas, is_loop, motions }
}

fn motion_from(entry: BubbleEntry, frames: Int, is_loop: Bool) -> Motion {
  var motion = Motion {
    area: Track(entry.area),
    x: Track(entry.center[0]),
    y: Track(entry.center[1]),
  }

  var latest = 1
  for key in entry.keys else [] {
    if key.area is none and key.center is none { fail KeyMistake.empty }
    number = key.frame else fail KeyMistake.out_of_range
    if not is_frame(number, 2, frames) { fail KeyMistake.out_of_range }
    frame = number.to_int() else panic("the frame is in range")
    if frame <= latest { fail KeyMistake.out_of_order }
    if is_loop and frame == frames { fail KeyMistake.ends_loop }
    latest = frame

    if key.area is some(area) { motion.area.add(Key { frame, value: area }) }
    if key.center is some([x, y]) {
      if not entry.pinned { fail KeyMistake.unpinned }
      motion.x.add(Key { frame, value: x })
      motion.y.add(Key { frame, value: y })
    }
  }

  if is_loop and frames > 1 {
    motion.area.add(Key { frame: frames, value: entry.area })
    motion.x.add(Key { frame: frames, value: entry.center[0] })
    motion.y.add(Key { frame: frames, value: entry.center[1] })
  }

  motion
}

// What a later frame asks for.
pub fn Scene.at_frame(self, animation: Animation, frame: Int) -> Scene {
  claim if succeeds { is_frame_of(self, animation, frame, result) }

  bubbles = List.filled_by(@bubbles.size, i => {
    motion = animation.motions[i]
    center = point(motion.x.at(frame), motion.y.at(frame))
    Bubble { ..@bubbles[i], area: motion.area.at(frame), center }
  })

  asked = Scene { outline: @outline, bubbles, tolerance: @tolerance }
  checked_frame(asked, animation.fit_areas, passed: @bubbles)
}

// A frame has the same outline and bubbles, with the areas and centers that their keys give it.
pub spec fn is_frame_of(first: Scene, animation: Animation, frame: Int, scene: Scene) -> Bool {
  identical(scene.outline, first.outline)
    and identical(scene.tolerance, first.tolerance)
    and scene.bubbles.size == first.bubbles.size
    and every i, bubble in scene.bubbles {
      bubble.name == first.bubbles[i].name
        and bubble.is_pinned == first.bubbles[i].is_pinned
        and frame >= 1
        and animation.motions.get(i) is some(motion)
        and identical(bubble.center.x, motion.x.at(frame))
        and identical(bubble.center.y, motion.y.at(frame))
        and (animation.fit_areas or identical(bubble.area, motion.area.at(frame)))
    }
}

// The scene has the artist's outline, and the artist's bubbles in order. No two share a name.
spec fn is_scene_of(file: SceneFile, scene: Scene) -> Bool {
  Outline.through(file.outline.map(xy => point(xy[0], xy[1]))) is some(outline)
    and identical(scene.outline, outline)
    and identical(scene.tolerance, file.tolerance)
    and scene.bubbles.size == file.bubbles.size
    and scene.bubbles.all_distinct(bubble => bubble.name)
    and every i, bubble in scene.bubbles { is_as_given(file, file.bubbles[i], bubble) }
}

spec fn is_as_given(file: SceneFile, entry: BubbleEntry, bubble: Bubble) -> Bool {
  bubble.name == entry.name
    and bubble.is_pinned == entry.pinned
    and identical([bubble.center.x, bubble.center.y], entry.center)
    and (file.fit_areas or identical(bubble.area, entry.area))
}

// Whether an area is near enough to the one that was asked for. A NaN fails the test, as it should.
pub fn is_within_tolerance(area: F64, asked: F64, tolerance: Tolerance) -> Bool {
  (area - asked).abs() <= tolerance * asked
}

// The areas to aim for. They share out any difference between the bubbles' total and the outline's
// area, so that they fill it exactly.
pub fn Scene.filling_areas(self) -> List<F64> {
  scale = @outline.area() / @bubbles.sum(bubble => bubble.area)
  @bubbles.map(bubble => bubble.area * scale)
}

// Whether these are the names of these bubbles, in the same order.
pub spec fn are_names_of(scene: Scene, bubbles: [Int], names: [Text]) -> Bool {
  names.size == bubbles.size and every i, index in bubbles {
    scene.bubbles.get(index) is some(bubble) and names[i] == bubble.name
  }
}
