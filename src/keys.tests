fn track_of(first: F64, later: [(Int, F64)]) -> Track {
  var track = Track(first)
  for (frame, value) in later { track.add(Key { frame, value }) }
  track
}

test "a value changes linearly between keys, and holds after the last" {
  track = track_of(6.0, [(4, 0.0), (6, 1.0)])
  expect List.filled_by(8, i => track.at(i + 1)) == [6.0, 4.0, 2.0, 0.0, 0.5, 1.0, 1.0, 1.0]
  expect Track(0.1).at(9999) == 0.1
}

test "a value that two keys share is held exactly between them" {
  expect track_of(0.1, [(50, 0.1), (60, 7.0)]).at(each(1..=50)) == 0.1
}

test "a value that passes through 0 on a frame is exactly 0 there" {
  steps = each(1..100)
  expect track_of(1.0, [(1 + 2 * steps, -1.0)]).at(1 + steps) == 0.0
}
