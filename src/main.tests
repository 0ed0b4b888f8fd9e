// Runs the real main on a simulated machine. The tests here are of input that's refused, and those
// in the other files that run the command share these scenes and helpers.
import server/scenarios { CommandResult, read_file, run_command, write_file }

pub const one_bubble = `{"outline": [[0, 0], [2, 0], [0, 1]], "bubbles": [{"name": "a", "area": 1, "center": [0.5, 0.3]}]}`

pub const two_bubbles = """
  \{"outline": [[0, 0], [300, 0], [300, 100], [0, 100]], "bubbles": [
    \{"name": "left", "area": 10000, "center": [50, 50]},
    \{"name": "right", "area": 20000, "center": [200, 50]}]}
  """

pub const three_bubbles = """
  \{"outline": [[0, 0], [4, 0], [4, 2], [0, 2]], "tolerance": 0.0001, "fit_areas": true, "bubbles": [
    \{"name": "small", "area": 1, "center": [0.3, 0.3]},
    \{"name": "left", "area": 7, "center": [1, 1], "pinned": false},
    \{"name": "right", "area": 8, "center": [3, 1]}]}
  """

pub const sliding = """
  \{"outline": [[0, 0], [300, 0], [300, 100], [0, 100]], "frames": 4, "bubbles": [
    \{"name": "left", "area": 8000, "center": [40, 50], "keys": [\{"frame": 3, "area": 12000}]},
    \{"name": "hero", "area": 10000, "center": [130, 50], "pinned": true,
      "keys": [\{"frame": 2, "area": 10000}, \{"frame": 3, "center": [170, 50]}]},
    \{"name": "right", "area": 12000, "center": [240, 50], "keys": [\{"frame": 3, "area": 8000}]}]}
  """

// This made the most swaps of some thousands of random scenes.
pub const free_swaps: [u8] = embed "../test/swaps/free.json"

pub fn with_tool(steps: fn()) {
  scenarios.run(main, autostart: false, files: [("one.json", one_bubble)], steps)
}

pub fn refusal(message: Str) -> CommandResult {
  CommandResult { exit_code: 2, stderr: "foam: {message}\n" }
}

pub fn saved(path: Str) -> Text { read_file(path) else panic("it was saved") }

pub fn saved_report(path: Str) -> Report { json.decode<Report>(saved(path)) }

pub fn report_of(frame: Int) -> Report { saved_report("shot/{frame.zero_pad(4)}.json") }

pub fn drawing_of(frame: Int) -> Text { saved("shot/{frame.zero_pad(4)}.svg") }

// The lines of a shot whose frames all settle. `pops` has each change of neighbors, with its frame.
pub fn settled_lines(frames: Int, pops: [(Int, Str)] = []) -> Text {
  var lines = List.filled_by(frames, i => "frame {i + 1}: settled")
  for (frame, pop) in pops { lines[frame - 1].add("; {pop}") }
  lines.join("\n") + "\n"
}

// Plays a shot into the folder that `report_of` and `drawing_of` read. It has to exit with 0.
pub fn expect_settled_shot(source: Str, frames: Int, pops: [(Int, Str)] = []) {
  expect run_command("- --shot shot", input: source) == CommandResult {
    stdout: settled_lines(frames, pops),
    stderr: "foam: settled {frames.with_noun("frame", "frames")}\n",
  }
}

test "a bad scene is refused, and an earlier drawing is left alone" with scenarios {
  with_tool(() => {
    write_file("old.svg", "old")
    expect run_command("x -o old.svg") == refusal(`"x": no such file or folder`)
    expect run_command("- -o old.svg", input: one_bubble.replace(`"area": 1`, `"area": -1`))
      == refusal(`"bubbles[0].area": must be more than 0`)
    expect run_command("- -o old.svg", input: one_bubble.replace(`"area": 1`, `"area": 2`))
      == refusal(
        `the areas add up to 2, but the outline holds 1. To scale them, add "fit_areas": true`
      )
    expect read_file("old.svg") == "old"
  })
}

const cutting_a_corner = """
  \{"outline": [[0, 0], [600, 0], [600, 150], [250, 150], [250, 400], [0, 400]], "frames": 5,
    "fit_areas": true, "bubbles": [
    \{"name": "hero", "area": 1, "center": [500, 75], "pinned": true,
      "keys": [\{"frame": 5, "center": [100, 355]}]},
    \{"name": "rest", "area": 4, "center": [120, 120]}]}
  """

const drifting = """
  \{"outline": [[0, 0], [300, 0], [300, 100], [0, 100]], "frames": 2, "bubbles": [
    \{"name": "hero", "area": 15000, "center": [75, 50], "pinned": true},
    \{"name": "drifter", "area": 15000, "center": [225, 50],
      "keys": [\{"frame": 2, "center": [200, 50]}]}]}
  """

test "a bad key or frame is refused, with or without --shot, and nothing is written"
    with scenarios {
  command = each("- --shot shot", "- --out shot/0001.svg")
  with_tool(() => {
    write_file("shot/0001.svg", "old")
    expect run_command(command, input: cutting_a_corner)
      == refusal(`frame 3: the center of "hero" isn't inside the outline`)
    expect run_command(command, input: drifting)
      == refusal(`"drifter" has a key that gives a center, but isn't pinned`)
    expect drawing_of(1) == "old" and read_file("shot/0001.json") is none
  })
}

test "--shot needs frames, and goes with neither --out nor --report" with scenarios {
  with_tool(() => {
    expect run_command("one.json --shot shot")
      == refusal(`--shot needs a scene that gives "frames"`)
    result = run_command("- --shot shot {each("--out", "--report")} x", input: sliding)
    expect result.exit_code == 2 and result.stderr.contains("--shot can't go with")
    expect read_file("shot/0001.svg") is none and read_file("x") is none
  })
}

const lost_and_gone = """
  \{"outline": [[0, 0], [300, 0], [300, 100], [0, 100]], "frames": 2, "bubbles": [
    \{"name": "hero", "area": 15000, "center": [75, 50], "pinned": true,
      "keys": [\{"frame": 2, "center": [400, 50]}]},
    \{"name": "gone", "area": 15000, "center": [225, 50], "keys": [\{"frame": 2, "area": 0}]}]}
  """

const lost_and_twins = """
  \{"outline": [[0, 0], [300, 0], [300, 100], [0, 100]], "bubbles": [
    \{"name": "lost", "area": 10000, "center": [400, 50]},
    \{"name": "twin", "area": 10000, "center": [150, 50]},
    \{"name": "twin", "area": 10000, "center": [250, 50]}]}
  """

test "a scene with several mistakes is refused for the first that's checked" with scenarios {
  with_tool(() => {
    expect run_command("- --shot shot", input: lost_and_gone)
      == refusal(`frame 2: the area of "gone" must be more than 0`)
    expect run_command("- --out still.svg", input: lost_and_twins)
      == refusal(`the center of "lost" isn't inside the outline`)
    expect read_file("shot/0001.svg") is none and read_file("still.svg") is none
  })
}
