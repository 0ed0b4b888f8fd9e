// The scene's file: its format, and how it's read into a scene.
part key_reading

import json { Json }
import ./keys { Key, Track }
import ./mistake { KeyMistake, Mistake }
import ./outline { Outline }
import ./polygon { point }
import ./scene {
  Animation, Bubble, Motion, Scene, Tolerance, checked_frame, default_tolerance, most_frames,
}

data SceneFile {
  outline: List<[F64; 2]>,
  bubbles: List<BubbleEntry>,
  tolerance: Tolerance = default_tolerance,
  fit_areas: Bool = false,
  frames: FrameCount? = none,
  is_loop: Bool? = none,
}

SceneFile is Json {
  null_is_none = false
  is_loop as "loop"
}

data BubbleEntry {
  name: Name,
  area: Area,
  center: [F64; 2],
  pinned: Bool = false,
  keys: List<KeyEntry>? = none,
}

BubbleEntry is Json { null_is_none = false }

// These are checked once they're read, so that a message can name the bubble or the frame.
data KeyEntry is Json { frame: F64?, area: F64?, center: [F64; 2]? }

type Name = Text where is_name(it), "must be some text without control characters"
type Area = F64 where it > 0.0, "must be more than 0"
type FrameCount = F64 where is_frame(it, 1, most_frames), "must be a whole number from 1 to 9999"

fn is_frame(number: F64, first: Int, last: Int) -> Bool {
  F64(first) <= number <= F64(last) and number == number.floor()
}

fn is_name(text: Str) -> Bool {
  not text.is_blank()
    and not text.has_controls()
    and not text.chars.any(c => c is '\u{fffe}' | '\u{ffff}')  // XML can't hold these.
}

pub fn parse(source: [u8]) -> Scene {
  claim if succeeds {
    last json.decode_strict<SceneFile> returned file
      and is_scene_of(file, result)
      and result.animation?.frames == file.frames?.to_int()
      and (result.animation?.is_loop == true) == (file.is_loop == true)
  }

  file = json.decode_strict<SceneFile>(source, accepts_non_finite: false)
  animation = animation_from(file) else return scene_from(file)
  first = scene_from(file) catch mistake { fail Mistake.in_frame(1, mistake) }
  for frame in 2..=animation.frames {
    _ = first.at_frame(animation, frame) catch mistake { fail Mistake.in_frame(frame, mistake) }
  }

  Scene { ..first, animation }
}

fn scene_from(file: SceneFile) -> Scene {
  claim if succeeds { is_scene_of(file, result) }

  corners = file.outline.map(pair => point(pair[0], pair[1]))
  outline = Outline.through(corners) else fail Mistake.bad_outline
  if file.bubbles.is_empty() { fail Mistake.no_bubbles }

  bubbles = file.bubbles.map(entry => Bubble {
    name: entry.name,
    area: entry.area,
    center: point(entry.center[0], entry.center[1]),
    is_pinned: entry.pinned,
  })

  checked_frame(Scene { outline, bubbles, tolerance: file.tolerance }, file.fit_areas)
}

// The scene has the artist's outline, and the artist's bubbles in order. No two share a name.
spec fn is_scene_of(file: SceneFile, scene: Scene) -> Bool {
  Outline.through(file.outline.map(xy => point(xy[0], xy[1]))) is some(outline)
    and identical(scene.outline, outline)
    and identical(scene.tolerance, file.tolerance)
    and scene.bubbles.size == file.bubbles.size
    and scene.bubbles.all_distinct(bubble => bubble.name)
    and every i, bubble in scene.bubbles { is_as_given(file, file.bubbles[i], bubble) }
}

spec fn is_as_given(file: SceneFile, entry: BubbleEntry, bubble: Bubble) -> Bool {
  bubble.name == entry.name
    and bubble.is_pinned == entry.pinned
    and identical([bubble.center.x, bubble.center.y], entry.center)
    and (file.fit_areas or identical(bubble.area, entry.area))
}
