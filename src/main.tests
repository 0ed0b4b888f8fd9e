// These tests run the real main on a simulated machine.
import math
import server/scenarios { CommandResult, read_file, run_command, write_file }
import ./laws
import ./solving { outcome_of }

pub const one_bubble = `{"outline": [[0, 0], [2, 0], [0, 1]], "bubbles": [{"name": "a", "area": 1, "center": [0.5, 0.3]}]}`

pub fn with_tool(steps: fn()) {
  scenarios.run(main, autostart: false, files: [("one.json", one_bubble)], steps)
}

pub fn refusal(message: Str) -> CommandResult {
  CommandResult { exit_code: 2, stderr: "foam: {message}\n" }
}

pub fn saved(path: Str) -> Text { read_file(path) else panic("it was saved") }

pub fn saved_report(path: Str) -> Report { json.decode<Report>(saved(path)) }

pub fn report_of(frame: Int) -> Report { saved_report("shot/{frame.zero_pad(4)}.json") }

pub fn drawing_of(frame: Int) -> Text { saved("shot/{frame.zero_pad(4)}.svg") }

// The lines of a shot whose frames all settle. `pops` has each change of neighbors, with its frame.
pub fn settled_lines(frames: Int, pops: [(Int, Str)] = []) -> Text {
  var lines = List.filled_by(frames, i => "frame {i + 1}: settled")
  for (frame, pop) in pops { lines[frame - 1].add("; {pop}") }
  lines.join("\n") + "\n"
}

// Plays a shot into the folder that `report_of` and `drawing_of` read. It has to exit with 0.
pub fn expect_settled_shot(source: Str, frames: Int, pops: [(Int, Str)] = []) {
  expect run_command("- --shot shot", input: source) == CommandResult {
    stdout: settled_lines(frames, pops),
    stderr: "foam: settled {frames.with_noun("frame", "frames")}\n",
  }
}

test "the drawing is printed, or saved" with scenarios {
  with_tool(() => {
    printed = run_command("-", input: one_bubble)
    expect printed.exit_code == 0 and printed.stdout.starts_with("<svg")
    expect run_command("one.json -o one.svg")
      == CommandResult { stderr: "foam: settled 1 bubble after 0 swaps\n" }
    expect read_file("one.svg") == printed.stdout
  })
}

test "a bad scene is refused, and an earlier drawing is left alone" with scenarios {
  with_tool(() => {
    write_file("old.svg", "old")
    expect run_command("x -o old.svg") == refusal(`"x": no such file or folder`)
    expect run_command("- -o old.svg", input: one_bubble.replace(`"area": 1`, `"area": -1`))
      == refusal(`"bubbles[0].area": must be more than 0`)
    expect run_command("- -o old.svg", input: one_bubble.replace(`"area": 1`, `"area": 2`))
      == refusal(
        `the areas add up to 2, but the outline holds 1. To scale them, add "fit_areas": true`
      )
    expect read_file("old.svg") == "old"
  })
}

test "the scene is never overwritten" with scenarios {
  with_tool(() => {
    expect run_command("one.json -o ./one.json") == refusal("the drawing would overwrite the scene")
    expect run_command("one.json --report one.json")
      == refusal("the report would overwrite the scene")
    expect read_file("one.json") == one_bubble
  })
}

test "a drawing that can't be saved is reported" with scenarios {
  with_tool(() => {
    expect run_command("one.json -o nowhere/one.svg").exit_code == 3
  })
}

test "a foam that doesn't settle is drawn, but never called settled" with scenarios {
  with_tool(() => {
    result =
      run_command("- --attempts 2", input: one_bubble.replace("0.3]", `0.3], "pinned": true`))
    expect result.exit_code == 1
    expect result.stderr == "foam: not settled: \"a\" couldn't be held on its pin\n"
    expect result.stdout.contains("<title>Foam that did not settle</title>")
    expect run_command("one.json --attempts 0").exit_code == 2
  })
}

pub const three_bubbles = """
  \{"outline": [[0, 0], [4, 0], [4, 2], [0, 2]], "tolerance": 0.0001, "fit_areas": true, "bubbles": [
    \{"name": "small", "area": 1, "center": [0.3, 0.3]},
    \{"name": "left", "area": 7, "center": [1, 1], "pinned": false},
    \{"name": "right", "area": 8, "center": [3, 1]}]}
  """

test "the report has each bubble's area, pressure and neighbors" with scenarios {
  with_tool(() => {
    expect run_command("- -o foam.svg --report foam.json", input: three_bubbles).exit_code == 0
    found = saved_report("foam.json")
    expect found.settled and found.problems == []
    expect found.bubbles.map(bubble => bubble.neighbors) == [["left"], ["small", "right"], ["left"]]

    // The small bubble is a quarter of a disc, and the other wall is straight.
    radius = (2.0 / math.pi).sqrt()
    expect found.bubbles[0].area.is_near(0.5, 1e-6)
    expect found.bubbles[0].pressure.is_near(1.0 / radius, 1e-5)
    expect found.bubbles[2].center[0].is_near(3.0, 1e-5)
    expect found.wall_length.is_near(2.0 + radius * math.pi / 2.0, 1e-5)
    expect found.walls[0].between == ["small", "left"]
      and found.walls[0].bulge.is_near(math.pi / 4.0, 1e-5)
  })
}

test "the report doesn't overwrite the drawing" with scenarios {
  with_tool(() => {
    expect run_command("one.json -o both --report both")
      == refusal("the report would overwrite the drawing")
    expect saved("both").starts_with("<svg")

    write_file("old.svg", "old")
    expect run_command("one.json -o old.svg --report old.svg")
      == refusal("the report would overwrite the drawing")
    expect read_file("old.svg") == "old"
  })
}

test "the exit code, the message, the drawing and the report all give one verdict" with scenarios {
  (before, after, problem) = each(
    (`false`, `false`, ""),
    (`[1, 1], "pinned": false`, `[0.1, 1], "pinned": true`, `"left" couldn't be held on its pin`),
    (`[0, 2]], "tolerance": 0.0001`, `[0.1, 2.3]], "tolerance": 1e-300`, "isn't within tolerance"),
  )

  with_tool(() => {
    result =
      run_command("- --attempts 1 --report r.json", input: three_bubbles.replace(before, after))
    found = saved_report("r.json")
    is_settled = problem == ""
    expect result.exit_code == if is_settled { 0 } else { 1 }
    expect result.stderr.starts_with(if is_settled { "foam: settled" } else { "foam: not settled" })
    expect result.stderr.contains(problem) and found.problems.join("; ").contains(problem)
    expect result.stdout.contains("<title>Settled foam</title>") == is_settled
    expect found.settled == is_settled
  })
}

// These made the most swaps of some thousands of random scenes.
pub const free_swaps: [u8] = embed "../test/swaps/free.json"
const pinned_swaps: [u8] = embed "../test/swaps/pinned.json"

test "a scene that needs several swaps settles at the first attempt" with scenarios {
  (source, swaps) = each((free_swaps, 5), (pinned_swaps, 7))
  with_tool(() => {
    write_file("s.json", source)
    expect run_command("s.json --attempts 1 -o s.svg --report r.json")
      == CommandResult { stderr: "foam: settled 30 bubbles after {swaps} swaps\n" }
    found = saved_report("r.json")
    expect found.swaps == swaps
    expect found.bubbles.map(bubble => bubble.name) == List.filled_by(30, i => "b{i}")
  })

  given = scene_file.parse(source)
  laws.expect_settled(given, outcome_of(given, attempts: 1))
}

pub const sliding = """
  \{"outline": [[0, 0], [300, 0], [300, 100], [0, 100]], "frames": 4, "bubbles": [
    \{"name": "left", "area": 8000, "center": [40, 50], "keys": [\{"frame": 3, "area": 12000}]},
    \{"name": "hero", "area": 10000, "center": [130, 50], "pinned": true,
      "keys": [\{"frame": 2, "area": 10000}, \{"frame": 3, "center": [170, 50]}]},
    \{"name": "right", "area": 12000, "center": [240, 50], "keys": [\{"frame": 3, "area": 8000}]}]}
  """

const cutting_a_corner = """
  \{"outline": [[0, 0], [600, 0], [600, 150], [250, 150], [250, 400], [0, 400]], "frames": 5,
    "fit_areas": true, "bubbles": [
    \{"name": "hero", "area": 1, "center": [500, 75], "pinned": true,
      "keys": [\{"frame": 5, "center": [100, 355]}]},
    \{"name": "rest", "area": 4, "center": [120, 120]}]}
  """

const drifting = """
  \{"outline": [[0, 0], [300, 0], [300, 100], [0, 100]], "frames": 2, "bubbles": [
    \{"name": "hero", "area": 15000, "center": [75, 50], "pinned": true},
    \{"name": "drifter", "area": 15000, "center": [225, 50],
      "keys": [\{"frame": 2, "center": [200, 50]}]}]}
  """

test "a bad key or frame is refused, with or without --shot, and nothing is written"
    with scenarios {
  command = each("- --shot shot", "- --out shot/0001.svg")
  with_tool(() => {
    write_file("shot/0001.svg", "old")
    expect run_command(command, input: cutting_a_corner)
      == refusal(`frame 3: the center of "hero" isn't inside the outline`)
    expect run_command(command, input: drifting)
      == refusal(`"drifter" has a key that gives a center, but isn't pinned`)
    expect drawing_of(1) == "old" and read_file("shot/0001.json") is none
  })
}

test "--shot needs frames, and goes with neither --out nor --report" with scenarios {
  with_tool(() => {
    expect run_command("one.json --shot shot")
      == refusal(`--shot needs a scene that gives "frames"`)
    result = run_command("- --shot shot {each("--out", "--report")} x", input: sliding)
    expect result.exit_code == 2 and result.stderr.contains("--shot can't go with")
    expect read_file("shot/0001.svg") is none and read_file("x") is none
  })
}

test "a shot never overwrites its scene, and writes nothing if it would" with scenarios {
  name = each("0001.svg", "0002.json", "0004.json")
  with_tool(() => {
    write_file("shot/{name}", sliding)
    expect run_command("shot/{name} --shot ./shot") == refusal("{name} would overwrite the scene")
    expect saved("shot/{name}") == sliding and read_file("shot/0001.json") is none

    write_file("shot/0005.json", sliding)
    expect run_command("shot/0005.json --shot shot").exit_code == 0
    expect saved("shot/0005.json") == sliding
  })
}

const lost_and_gone = """
  \{"outline": [[0, 0], [300, 0], [300, 100], [0, 100]], "frames": 2, "bubbles": [
    \{"name": "hero", "area": 15000, "center": [75, 50], "pinned": true,
      "keys": [\{"frame": 2, "center": [400, 50]}]},
    \{"name": "gone", "area": 15000, "center": [225, 50], "keys": [\{"frame": 2, "area": 0}]}]}
  """

const lost_and_twins = """
  \{"outline": [[0, 0], [300, 0], [300, 100], [0, 100]], "bubbles": [
    \{"name": "lost", "area": 10000, "center": [400, 50]},
    \{"name": "twin", "area": 10000, "center": [150, 50]},
    \{"name": "twin", "area": 10000, "center": [250, 50]}]}
  """

test "a scene with several mistakes is refused for the first that's checked" with scenarios {
  with_tool(() => {
    expect run_command("- --shot shot", input: lost_and_gone)
      == refusal(`frame 2: the area of "gone" must be more than 0`)
    expect run_command("- --out still.svg", input: lost_and_twins)
      == refusal(`the center of "lost" isn't inside the outline`)
    expect read_file("shot/0001.svg") is none and read_file("still.svg") is none
  })
}

const two_bubbles = """
  \{"outline": [[0, 0], [300, 0], [300, 100], [0, 100]], "bubbles": [
    \{"name": "left", "area": 10000, "center": [50, 50]},
    \{"name": "right", "area": 20000, "center": [200, 50]}]}
  """

test "a new drawing isn't overwritten by a report that spells its name another way" with scenarios {
  with_tool(() => {
    expect run_command("- --out still.svg --report ./still.svg", input: two_bubbles)
      == refusal("the report would overwrite the drawing")
    expect saved("still.svg").starts_with("<svg")
  })
}

test "a drawing whose folder is missing is named, and nothing is written" with scenarios {
  with_tool(() => {
    result = run_command("- --out nowhere/still.svg", input: two_bubbles)
    expect result.exit_code == 3 and result.stdout == "" and result.stderr.contains("nowhere")
    expect read_file("nowhere/still.svg") is none
  })
}
