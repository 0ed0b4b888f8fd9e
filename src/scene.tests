const two_bubbles = """
  \{"outline": [[0, 0], [4, 0], [4, 1], [0, 1]], "bubbles": [
    \{"name": "a", "area": 1, "center": [1, 0.5]},
    \{"name": "b", "area": 3, "center": [3, 0.5]}]}
  """

fn parse_with(before: Str, after: Str) -> Scene { parse(two_bubbles.replace(before, after)) }

test "a scene is read" {
  scene = parse(two_bubbles)
  expect scene.outline.area() == 4.0 and scene.tolerance == 0.001
  expect scene.bubbles[1] == Bubble { name: "b", area: 3.0, center: point(3.0, 0.5) }
}

test "a bubble can be pinned" {
  scene = parse_with(`"area": 3`, `"area": 3, "pinned": true`)
  expect scene.bubbles.map(bubble => bubble.is_pinned) == [false, true]
}

test "areas have to fill the outline, unless they're to be scaled" {
  expect parse_with(`"area": 3`, `"area": 7`) fails Mistake.areas_differ(_, _)
  expect parse_with(`"area": 3`, `"area": 2`) fails Mistake.areas_differ(_, _)

  nearly = parse_with(`"area": 3`, `"area": 3.002`)
  expect nearly.bubbles[1].area == 3.002 and nearly.filling_areas().sum().is_near(4.0, 1e-12)

  scaled = parse_with(`[4, 1], [0, 1]]`, `[4, 2], [0, 2]], "fit_areas": true`)
  expect scaled.bubbles.map(bubble => bubble.area) == [2.0, 6.0]
}

test "a scene that makes no sense is refused" {
  expect parse_with(`"b"`, `"a"`) fails Mistake.repeated_name("a")
  expect parse_with(`[3, 0.5]`, `[3, 1.5]`) fails Mistake.center_outside("b")
  expect parse_with(`[4, 0], [4, 1]`, `[4, 1], [4, 0]`) fails Mistake.bad_outline
  expect parse(`{"outline": [[0, 0], [1, 0], [0, 1]], "bubbles": []}`) fails Mistake.no_bubbles
}

test "a bad value is refused with its place in the file" {
  expect parse_with(`"area": 3`, `"area": 0`) fails json.Error { path: "bubbles[1].area", .. }
  expect parse_with(`"area": 3`, `"area": 1e999`) fails json.Error { path: "bubbles[1].area", .. }
  expect parse_with(`"b"`, `"b\n"`) fails json.Error { path: "bubbles[1].name", .. }
  expect parse_with(`"bubbles"`, `"tolerance": 0, "bubbles"`) fails json.Error {
    path: "tolerance",
    ..,
  }

  expect parse_with(`"bubbles"`, `"tolerence": 0.1, "bubbles"`) fails json.Error { .. }
}

test "a name can't carry a terminal's command" {
  expect parse_with(`"b"`, `"b\u009b2J"`) fails json.Error { path: "bubbles[1].name", .. }
}

test "areas whose total overflows aren't scaled to nothing" {
  huge = two_bubbles.replace(`"area": 1`, `"area": 1e308`).replace(`"area": 3`, `"area": 1e308`)
  expect parse(
    huge.replace(`"bubbles"`, `"fit_areas": true, "bubbles"`)
  ) fails Mistake.area_out_of_range("a")
}
