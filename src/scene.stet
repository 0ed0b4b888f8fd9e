// What the artist asks for, in a still or in one frame of a shot, and how that's checked.
import ./keys { Track }
import ./mistake { Mistake }
import ./outline { Outline }
import ./polygon { Point, point }

// How far an area may be from the one that was asked for, as a fraction of it.
pub type Tolerance = F64 where 0.0 < it < 1.0, "must be more than 0 and less than 1"

pub const default_tolerance = 0.001

pub const most_frames = 9999

pub type Frames = Int where 1 <= it <= most_frames

pub data Bubble { name: Text, area: F64, center: Point, is_pinned: Bool = false }

// Everywhere else, a bubble is known by its index in `bubbles`.
pub data Scene {
  outline: Outline,
  bubbles: List<Bubble>,
  tolerance: Tolerance = default_tolerance,
  animation: Animation? = none,  // If there's one, the bubbles above are frame 1's.
}

// There's a motion for each bubble. Its areas are the artist's, before any scaling.
pub data Animation { frames: Frames, fit_areas: Bool, is_loop: Bool, motions: List<Motion> }
pub data Motion { area: Track, x: Track, y: Track }

// Checks what a still or a frame asks for, and scales its areas if they're to be fitted. Of several
// mistakes, the user is told of the first, so the order of these checks shows.
//
// A later frame passes frame 1's bubbles as `passed`. Its names, and any center that hasn't moved,
// are known to be good, and checking them again in each of thousands of frames would be slow.
pub fn checked_frame(take scene: Scene, fit_areas: Bool, passed: [Bubble] = []) -> Scene {
  claim if succeeds { is_as_asked(old scene, fit_areas, result) }
  claim if succeeds and passed.is_empty() { result.bubbles.all_distinct(bubble => bubble.name) }

  if scene.bubbles.first_where(bubble => not bubble.area > 0.0) is some(bubble) {
    fail Mistake.no_area(bubble.name)
  }

  (total, room) = (scene.bubbles.sum(bubble => bubble.area), scene.outline.area())
  if not fit_areas and not (room / total - 1.0).abs() <= scene.tolerance {
    fail Mistake.areas_differ(total, room)
  }

  var names = Set<Text>()
  for i, edit bubble in scene.bubbles {
    // `names` has those so far, and they all differ.
    invariant if passed.is_empty() {
      scene.bubbles[..i].all_distinct(done => done.name)
        and every done in scene.bubbles[..i] { names.has(done.name) }
    }

    if passed.is_empty() {
      if names.has(bubble.name) { fail Mistake.repeated_name(bubble.name) }
      names.add(bubble.name)
    }

    is_new_center = passed.is_empty() or bubble.center != passed[i].center
    if is_new_center and not polygon.contains(scene.outline.corners, bubble.center) {
      fail Mistake.center_outside(bubble.name)
    }

    if fit_areas {
      bubble.area = bubble.area / total * room
      if not bubble.area > 0.0 { fail Mistake.area_out_of_range(bubble.name) }
    }
  }

  scene
}

// Whether a scene is the one that was asked for, but for any scaling of its areas.
pub spec fn is_as_asked(asked: Scene, fit_areas: Bool, scene: Scene) -> Bool {
  identical(scene.outline, asked.outline)
    and identical(scene.tolerance, asked.tolerance)
    and scene.bubbles.size == asked.bubbles.size
    and every i, bubble in scene.bubbles {
      identical(bubble, Bubble { ..asked.bubbles[i], area: bubble.area })
        and (fit_areas or identical(bubble.area, asked.bubbles[i].area))
    }
}

// What a later frame asks for.
pub fn Scene.at_frame(self, animation: Animation, frame: Int) -> Scene {
  claim if succeeds { is_frame_of(self, animation, frame, result) }

  bubbles = List.filled_by(@bubbles.size, i => {
    motion = animation.motions[i]
    center = point(motion.x.at(frame), motion.y.at(frame))
    Bubble { ..@bubbles[i], area: motion.area.at(frame), center }
  })

  asked = Scene { outline: @outline, bubbles, tolerance: @tolerance }
  checked_frame(asked, animation.fit_areas, passed: @bubbles)
}

// A frame has the same outline and bubbles, with the areas and centers that their keys give it.
pub spec fn is_frame_of(first: Scene, animation: Animation, frame: Int, scene: Scene) -> Bool {
  identical(scene.outline, first.outline)
    and identical(scene.tolerance, first.tolerance)
    and scene.bubbles.size == first.bubbles.size
    and every i, bubble in scene.bubbles {
      bubble.name == first.bubbles[i].name
        and bubble.is_pinned == first.bubbles[i].is_pinned
        and frame >= 1
        and animation.motions.get(i) is some(motion)
        and identical(bubble.center.x, motion.x.at(frame))
        and identical(bubble.center.y, motion.y.at(frame))
        and (animation.fit_areas or identical(bubble.area, motion.area.at(frame)))
    }
}

// Whether an area is near enough to the one that was asked for. A NaN fails the test, as it should.
pub fn is_within_tolerance(area: F64, asked: F64, tolerance: Tolerance) -> Bool {
  (area - asked).abs() <= tolerance * asked
}

// The areas to aim for. They share out any difference between the bubbles' total and the outline's
// area, so that they fill it exactly.
pub fn Scene.filling_areas(self) -> List<F64> {
  scale = @outline.area() / @bubbles.sum(bubble => bubble.area)
  @bubbles.map(bubble => bubble.area * scale)
}

// Whether these are the names of these bubbles, in the same order.
pub spec fn are_names_of(scene: Scene, bubbles: [Int], names: [Text]) -> Bool {
  names.size == bubbles.size and every i, index in bubbles {
    scene.bubbles.get(index) is some(bubble) and names[i] == bubble.name
  }
}
