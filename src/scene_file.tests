const two_bubbles = """
  \{"outline": [[0, 0], [4, 0], [4, 1], [0, 1]], "bubbles": [
    \{"name": "a", "area": 1, "center": [1, 0.5]},
    \{"name": "b", "area": 3, "center": [3, 0.5]}]}
  """

fn parse_with(before: Str, after: Str) -> Scene { parse(two_bubbles.replace(before, after)) }

test "a scene is read" {
  scene = parse(two_bubbles)
  expect scene.outline.area() == 4.0 and scene.tolerance == 0.001
  expect scene.bubbles[1] == Bubble { name: "b", area: 3.0, center: point(3.0, 0.5) }
}

test "a bubble can be pinned" {
  scene = parse_with(`"area": 3`, `"area": 3, "pinned": true`)
  expect scene.bubbles.map(bubble => bubble.is_pinned) == [false, true]
}

test "areas have to fill the outline, unless they're to be scaled" {
  expect parse_with(`"area": 3`, `"area": 7`) fails Mistake.areas_differ(_, _)
  expect parse_with(`"area": 3`, `"area": 2`) fails Mistake.areas_differ(_, _)

  nearly = parse_with(`"area": 3`, `"area": 3.002`)
  expect nearly.bubbles[1].area == 3.002 and nearly.filling_areas().sum().is_near(4.0, 1e-12)

  scaled = parse_with(`[4, 1], [0, 1]]`, `[4, 2], [0, 2]], "fit_areas": true`)
  expect scaled.bubbles.map(bubble => bubble.area) == [2.0, 6.0]
}

test "a scene that makes no sense is refused" {
  expect parse_with(`"b"`, `"a"`) fails Mistake.repeated_name("a")
  expect parse_with(`[3, 0.5]`, `[3, 1.5]`) fails Mistake.center_outside("b")
  expect parse_with(`[4, 0], [4, 1]`, `[4, 1], [4, 0]`) fails Mistake.bad_outline
  expect parse(`{"outline": [[0, 0], [1, 0], [0, 1]], "bubbles": []}`) fails Mistake.no_bubbles
}

test "a bad value is refused with its place in the file" {
  expect parse_with(`"area": 3`, `"area": 0`) fails json.Error { path: "bubbles[1].area", .. }
  expect parse_with(`"area": 3`, `"area": 1e999`) fails json.Error { path: "bubbles[1].area", .. }
  expect parse_with(`"b"`, `"b\n"`) fails json.Error { path: "bubbles[1].name", .. }
  expect parse_with(`"bubbles"`, `"tolerance": 0, "bubbles"`) fails json.Error {
    path: "tolerance",
    ..,
  }

  expect parse_with(`"bubbles"`, `"tolerence": 0.1, "bubbles"`) fails json.Error { .. }
}

test "a name can't carry a terminal's command" {
  expect parse_with(`"b"`, `"b\u009b2J"`) fails json.Error { path: "bubbles[1].name", .. }
}

test "areas whose total overflows aren't scaled to nothing" {
  huge = two_bubbles.replace(`"area": 1`, `"area": 1e308`).replace(`"area": 3`, `"area": 1e308`)
  expect parse(
    huge.replace(`"bubbles"`, `"fit_areas": true, "bubbles"`)
  ) fails Mistake.area_out_of_range("a")
}

// In five frames, with keys for "b".
fn keyed(keys: Str, is_pinned: Bool = true, fit_areas: Bool = true) -> Text {
  two_bubbles
    .replace(`"bubbles"`, `"frames": 5, "fit_areas": ` + "{fit_areas}" + `, "bubbles"`)
    .replace(`"area": 3`, `"area": 3, "pinned": ` + "{is_pinned}" + `, "keys": [` + keys + "]")
}

fn refusal_of(source: Str) -> Text {
  _ = parse(source) catch Mistake(mistake) { return mistake.message() }
  "accepted"
}

test "area and center each follow their own keys, and then each frame is scaled to fit" {
  first = parse(keyed(`{"frame": 3, "area": 7}, {"frame": 5, "center": [2, 0.25]}`))
  animation = first.animation else panic("it has frames")
  expect animation.frames == 5 and first.bubbles.map(bubble => bubble.area) == [1.0, 3.0]
  for (frame, share, x, y) in [(2, 5.0, 2.75, 0.4375), (3, 7.0, 2.5, 0.375), (5, 7.0, 2.0, 0.25)] {
    [a, b] = first.at_frame(animation, frame).bubbles else panic("it has two bubbles")
    expect a == Bubble { name: "a", area: 4.0 / (1.0 + share), center: point(1.0, 0.5) }
    expect b.name == "b" and b.is_pinned and b.center == point(x, y)
    expect b.area.is_near(share * a.area, 1e-15)
  }
}

test "frames is a whole number from 1 to 9999" {
  with_frames = two_bubbles.replace(`"bubbles"`, `"frames": N, "bubbles"`)
  for (text, count) in [("1", 1), ("24.0", 24), ("9999", 9999)] {
    expect parse(with_frames.replace("N", text)).animation?.frames == count
  }

  for text in ["0", "-1", "10000", "2.5", "null", `"3"`] {
    expect parse(with_frames.replace("N", text)) fails json.Error { path: "frames", .. }
  }
}

test "a bad key is refused with its bubble's name" {
  for frame in ["1", "0", "-2", "6", "2.5", "1e30", "null"] {
    expect parse(keyed(`{"area": 1, "frame": N}`.replace("N", frame))) fails Mistake.bad_key(
      "b",
      :out_of_range,
    )
  }

  for second in [`{"frame": 3, "center": [2, 0.5]}`, `{"frame": 2, "area": 1}`] {
    expect parse(keyed(`{"frame": 3, "area": 1}, ` + second)) fails Mistake.bad_key(
      "b",
      :out_of_order,
    )
  }

  expect parse(keyed(each(`{"frame": 2}`, `{}`))) fails Mistake.bad_key("b", :empty)
  expect parse_with(`"area": 3`, `"area": 3, "keys": []`) fails Mistake.bad_key("b", :no_frames)
  expect refusal_of(keyed(`{"frame": 2, "center": [3, 0.5]}`, is_pinned: false))
    == `"b" has a key that gives a center, but isn't pinned`
  expect parse(keyed(`{"frame": 2, "area": 1, "centre": [3, 0.5]}`)) fails json.Error { .. }
}

test "the first frame that isn't a valid scene is named" {
  expect refusal_of(keyed(`{"frame": 5, "area": -3}`))
    == `frame 3: the area of "b" must be more than 0`
  expect refusal_of(keyed(`{"frame": 5, "center": [4.6, 0.5]}`))
    == `frame 4: the center of "b" isn't inside the outline`
  expect refusal_of(keyed(`{"frame": 5, "area": 3.005}`, fit_areas: false))
    .starts_with("frame 5: the areas add up to 4.005")
  expect refusal_of(keyed("").replace("[1, 0.5]", "[1, 2]"))
    == `frame 1: the center of "a" isn't inside the outline`
  expect refusal_of(keyed(`{"frame": 2, "area": 1e300}`).replace(`"area": 1,`, `"area": 1e-300,`))
    == `frame 2: the area of "a" can't be scaled to fit`
}

fn looping(source: Str) -> Text { source.replace(`"bubbles"`, `"loop": true, "bubbles"`) }

test "in a loop, area and center each go back from the last frame that gave them" {
  keys = `{"frame": 2, "area": 9}, {"frame": 3, "center": [2, 0.25]}`
  first = parse(looping(keyed(keys)))
  animation = first.animation else panic("it has frames")
  for (frame, share, x, y) in [(2, 9.0, 2.5, 0.375), (3, 7.0, 2.0, 0.25), (4, 5.0, 2.5, 0.375)] {
    [a, b] = first.at_frame(animation, frame).bubbles else panic("it has two bubbles")
    expect a == Bubble { name: "a", area: 4.0 / (1.0 + share), center: point(1.0, 0.5) }
    expect b.center == point(x, y) and b.area.is_near(share * a.area, 1e-15)
  }

  expect first.at_frame(animation, 5).bubbles == first.bubbles
}

test "a loop has the motions of a shot that's keyed back by hand" (gives: [(Bool, Bool); 3]) {
  var keys = List<Text>()
  for i, (has_area, has_center) in gives {
    area = if has_area { `, "area": ` + "{i}.7" } else { "" }
    center = if has_center { `, "center": ` + "[{i}.3, 0.{i + 1}]" } else { "" }
    if has_area or has_center { keys.push(`{"frame": ` + "{i + 2}{area}{center}" + "}") }
  }

  back = `{"frame": 5, "area": 3, "center": [3, 0.5]}`
  looped = parse(looping(keyed(keys.join(", "))))
  by_hand = parse(keyed((keys + [back]).join(", ")))
  frame = each(2..=5)
  expect looped.at_frame(looped.animation else panic("it has frames"), frame).bubbles
    == by_hand.at_frame(by_hand.animation else panic("it has frames"), frame).bubbles
}

test "loop is true or false, and needs frames either way" {
  plain = keyed(`{"frame": 5, "area": 1}`)
  expect parse(looping(plain).replace(`"loop": true`, `"loop": false`)).animation
    == parse(plain).animation
  expect refusal_of(looping(two_bubbles).replace("true", each("true", "false")))
    == `the scene gives "loop", but has no "frames"`
  for text in ["null", "1", `"true"`] {
    source = looping(keyed("")).replace(`"loop": true`, `"loop": ` + text)
    expect parse(source) fails json.Error { path: "loop", .. }
  }
}

test "a loop refuses a key at its last frame, even one that gives frame 1's values" {
  key = each(`{"frame": 5, "area": 3}`, `{"frame": 5, "center": [3, 0.5]}`)
  expect refusal_of(looping(keyed(key)))
    == `"b" has a key at the last frame, which in a loop is frame 1 again`
}

test "in frame 1, the total is checked first, and then each bubble's name, center and scaling" {
  lost_twin = two_bubbles.replace(`"b"`, `"a"`).replace("[3, 0.5]", "[9, 0.5]")
  expect parse(lost_twin.replace(`"area": 3`, `"area": 7`)) fails Mistake.areas_differ(_, _)
  expect parse(lost_twin) fails Mistake.repeated_name("a")

  tiny = lost_twin
    .replace(`"bubbles"`, `"fit_areas": true, "bubbles"`)
    .replace(`"area": 1,`, `"area": 1e-300,`)
    .replace(`"area": 3`, `"area": 1e300`)
  expect parse(tiny) fails Mistake.area_out_of_range("a")
  expect parse(tiny.replace("[1, 0.5]", "[9, 0.5]")) fails Mistake.center_outside("a")
}

test "in a later frame, every area is checked first, then the total, and then each bubble" {
  lost = `{"frame": 2, "area": N, "center": [9, 0.5]}`
  expect refusal_of(keyed(lost.replace("N", "0"), fit_areas: false))
    == `frame 2: the area of "b" must be more than 0`
  expect refusal_of(keyed(lost.replace("N", "7"), fit_areas: false))
    .starts_with("frame 2: the areas add up to 8")
  expect refusal_of(keyed(lost.replace("N", "1e300")).replace(`"area": 1,`, `"area": 1e-300,`))
    == `frame 2: the area of "a" can't be scaled to fit`
  expect refusal_of(keyed(lost.replace("N", "1e-300")).replace(`"area": 1,`, `"area": 1e300,`))
    == `frame 2: the center of "b" isn't inside the outline`
}
