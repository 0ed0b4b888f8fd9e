// Reads each bubble's keys into its motion, and refuses bad ones.
part of scene_file

// Returns none if the scene is a still.
fn animation_from(file: SceneFile) -> Animation? {
  some(count) = file.frames else {
    if file.is_loop is not none { fail Mistake.loop_without_frames }
    keyed = try file.bubbles.first_where(entry => entry.keys is not none)
    fail Mistake.bad_key(keyed.name, :no_frames)
  }

  frames = count.to_int() else panic("a count of frames is in range")
  is_loop = file.is_loop else false
  motions = file.bubbles.map(entry => {
    motion_from(entry, frames, is_loop) catch mistake { fail Mistake.bad_key(entry.name, mistake) }
  })

  Animation { frames, fit_areas: file.fit_areas, is_loop, motions }
}

fn motion_from(entry: BubbleEntry, frames: Int, is_loop: Bool) -> Motion {
  var motion = Motion {
    area: Track(entry.area),
    x: Track(entry.center[0]),
    y: Track(entry.center[1]),
  }

  var latest = 1
  for key in entry.keys else [] {
    if key.area is none and key.center is none { fail KeyMistake.empty }
    number = key.frame else fail KeyMistake.out_of_range
    if not is_frame(number, 2, frames) { fail KeyMistake.out_of_range }
    frame = number.to_int() else panic("the frame is in range")
    if frame <= latest { fail KeyMistake.out_of_order }
    if is_loop and frame == frames { fail KeyMistake.ends_loop }
    latest = frame

    if key.area is some(area) { motion.area.add(Key { frame, value: area }) }
    if key.center is some([x, y]) {
      if not entry.pinned { fail KeyMistake.unpinned }
      motion.x.add(Key { frame, value: x })
      motion.y.add(Key { frame, value: y })
    }
  }

  if is_loop and frames > 1 {
    motion.area.add(Key { frame: frames, value: entry.area })
    motion.x.add(Key { frame: frames, value: entry.center[0] })
    motion.y.add(Key { frame: frames, value: entry.center[1] })
  }

  motion
}
