// How a number changes over the frames of a shot.

pub data Key { frame: Int, value: F64 }

// Its keys have rising frames, starting with frame 1.
pub type Track { pub readonly keys: List<Key> }
  claim @keys.size > 0 and @keys[0].frame == 1
  claim every i in 1..@keys.size { @keys[i - 1].frame < @keys[i].frame }

pub fn Track.new(value: F64) -> Track { Track { keys: [Key { frame: 1, value }] } }

pub fn Track.add(edit self, key: Key) {
  require key.frame > @keys[@keys.size - 1].frame

  @keys.push(key)
}

// The value changes linearly between keys, and holds after the last.
pub fn Track.at(self, frame: Int) -> F64 {
  require frame >= 1

  passed = @keys.partition_point(key => key.frame <= frame)
  from = @keys[passed - 1]
  if from.frame == frame { return from.value }
  to = @keys.get(passed) else return from.value

  // Dividing last keeps round numbers exact, so an area that should reach 0 does.
  from.value + (to.value - from.value) * F64(frame - from.frame) / F64(to.frame - from.frame)
}
