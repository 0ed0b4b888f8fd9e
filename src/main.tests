// These tests run the real main on a simulated machine.
import math
import server/scenarios { CommandResult, read_file, run_command, write_file }
import ./laws

const one_bubble = `{"outline": [[0, 0], [2, 0], [0, 1]], "bubbles": [{"name": "a", "area": 1, "center": [0.5, 0.3]}]}`

fn with_tool(steps: fn()) {
  scenarios.run(main, autostart: false, files: [("one.json", one_bubble)], steps)
}

fn refusal(message: Str) -> CommandResult {
  CommandResult { exit_code: 2, stderr: "foam: {message}\n" }
}

test "the drawing is printed, or saved" with scenarios {
  with_tool(() => {
    printed = run_command("-", input: one_bubble)
    expect printed.exit_code == 0 and printed.stdout.starts_with("<svg")
    expect run_command("one.json -o one.svg")
      == CommandResult { stderr: "foam: settled 1 bubble after 0 swaps\n" }
    expect read_file("one.svg") == printed.stdout
  })
}

test "a bad scene is refused, and an earlier drawing is left alone" with scenarios {
  with_tool(() => {
    write_file("old.svg", "old")
    expect run_command("x -o old.svg") == refusal(`"x": no such file or folder`)
    expect run_command("- -o old.svg", input: one_bubble.replace(`"area": 1`, `"area": -1`))
      == refusal(`"bubbles[0].area": must be more than 0`)
    expect run_command("- -o old.svg", input: one_bubble.replace(`"area": 1`, `"area": 2`))
      == refusal(
        `the areas add up to 2, but the outline holds 1. To scale them, add "fit_areas": true`
      )
    expect read_file("old.svg") == "old"
  })
}

test "the scene is never overwritten" with scenarios {
  with_tool(() => {
    expect run_command("one.json -o ./one.json") == refusal("the drawing would overwrite the scene")
    expect run_command("one.json --report one.json")
      == refusal("the report would overwrite the scene")
    expect read_file("one.json") == one_bubble
  })
}

test "a drawing that can't be saved is reported" with scenarios {
  with_tool(() => {
    expect run_command("one.json -o nowhere/one.svg").exit_code == 3
  })
}

test "a foam that doesn't settle is drawn, but never called settled" with scenarios {
  with_tool(() => {
    result =
      run_command("- --attempts 2", input: one_bubble.replace("0.3]", `0.3], "pinned": true`))
    expect result.exit_code == 1
    expect result.stderr == "foam: not settled: \"a\" couldn't be held on its pin\n"
    expect result.stdout.contains("<title>Foam that did not settle</title>")
    expect run_command("one.json --attempts 0").exit_code == 2
  })
}

const three_bubbles = """
  \{"outline": [[0, 0], [4, 0], [4, 2], [0, 2]], "tolerance": 0.0001, "fit_areas": true, "bubbles": [
    \{"name": "small", "area": 1, "center": [0.3, 0.3]},
    \{"name": "left", "area": 7, "center": [1, 1], "pinned": false},
    \{"name": "right", "area": 8, "center": [3, 1]}]}
  """

test "the report has each bubble's area, pressure and neighbors" with scenarios {
  with_tool(() => {
    expect run_command("- -o foam.svg --report foam.json", input: three_bubbles).exit_code == 0
    found = json.decode<Report>(read_file("foam.json") else panic("it was saved"))
    expect found.settled and found.problems == []
    expect found.bubbles.map(bubble => bubble.neighbors) == [["left"], ["small", "right"], ["left"]]

    // The small bubble is a quarter of a disc, and the other wall is straight.
    radius = (2.0 / math.pi).sqrt()
    expect found.bubbles[0].area.is_near(0.5, 1e-6)
    expect found.bubbles[0].pressure.is_near(1.0 / radius, 1e-5)
    expect found.bubbles[2].center[0].is_near(3.0, 1e-5)
    expect found.wall_length.is_near(2.0 + radius * math.pi / 2.0, 1e-5)
    expect found.walls[0].between == ["small", "left"]
      and found.walls[0].bulge.is_near(math.pi / 4.0, 1e-5)
  })
}

test "the report doesn't overwrite the drawing" with scenarios {
  with_tool(() => {
    expect run_command("one.json -o both --report both")
      == refusal("the report would overwrite the drawing")
    expect (read_file("both") else "").starts_with("<svg")

    write_file("old.svg", "old")
    expect run_command("one.json -o old.svg --report old.svg")
      == refusal("the report would overwrite the drawing")
    expect read_file("old.svg") == "old"
  })
}

test "the exit code, the message, the drawing and the report all give one verdict" with scenarios {
  (before, after, problem) = each(
    (`false`, `false`, ""),
    (`[1, 1], "pinned": false`, `[0.1, 1], "pinned": true`, `"left" couldn't be held on its pin`),
    (`[0, 2]], "tolerance": 0.0001`, `[0.1, 2.3]], "tolerance": 1e-300`, "isn't within tolerance"),
  )

  with_tool(() => {
    result =
      run_command("- --attempts 1 --report r.json", input: three_bubbles.replace(before, after))
    found = json.decode<Report>(read_file("r.json") else panic("it was saved"))
    is_settled = problem == ""
    expect result.exit_code == if is_settled { 0 } else { 1 }
    expect result.stderr.starts_with(if is_settled { "foam: settled" } else { "foam: not settled" })
    expect result.stderr.contains(problem) and found.problems.join("; ").contains(problem)
    expect result.stdout.contains("<title>Settled foam</title>") == is_settled
    expect found.settled == is_settled
  })
}

// These made the most swaps of some thousands of random scenes.
const free: [u8] = embed "../test/swaps/free.json"
const pinned: [u8] = embed "../test/swaps/pinned.json"

test "a scene that needs several swaps settles at the first attempt" with scenarios {
  (source, swaps) = each((free, 5), (pinned, 7))
  with_tool(() => {
    write_file("s.json", source)
    expect run_command("s.json --attempts 1 -o s.svg --report r.json")
      == CommandResult { stderr: "foam: settled 30 bubbles after {swaps} swaps\n" }
    found = json.decode<Report>(read_file("r.json") else panic("it was saved"))
    expect found.swaps == swaps
    expect found.bubbles.map(bubble => bubble.name) == List.filled_by(30, i => "b{i}")
  })

  given = scene.parse(source)
  layout = (settle.settle(given, attempts: 1) else panic("it settled")).layout
  laws.expect_tiling(given, layout)
  laws.expect_areas(given, layout)
  laws.expect_no_swap_due(given, layout)
}
