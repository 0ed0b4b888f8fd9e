// Stills, drawn and reported by the command.
import math
import server/scenarios { CommandResult, read_file, run_command, write_file }
import ./laws
import ./main { free_swaps, one_bubble, saved_report, three_bubbles, two_bubbles, with_tool }
import ./scene_file
import ./solving { outcome_of }

test "the drawing is printed, or saved" with scenarios {
  with_tool(() => {
    printed = run_command("-", input: one_bubble)
    expect printed.exit_code == 0 and printed.stdout.starts_with("<svg")
    expect run_command("one.json -o one.svg")
      == CommandResult { stderr: "foam: settled 1 bubble after 0 swaps\n" }
    expect read_file("one.svg") == printed.stdout
  })
}

test "the report has each bubble's area, pressure and neighbors" with scenarios {
  with_tool(() => {
    expect run_command("- -o foam.svg --report foam.json", input: three_bubbles).exit_code == 0
    found = saved_report("foam.json")
    expect found.settled and found.problems == []
    expect found.bubbles.map(bubble => bubble.neighbors) == [["left"], ["small", "right"], ["left"]]

    // The small bubble is a quarter of a disc, and the other wall is straight.
    radius = (2.0 / math.pi).sqrt()
    expect found.bubbles[0].area.is_near(0.5, 1e-6)
    expect found.bubbles[0].pressure.is_near(1.0 / radius, 1e-5)
    expect found.bubbles[2].center[0].is_near(3.0, 1e-5)
    expect found.wall_length.is_near(2.0 + radius * math.pi / 2.0, 1e-5)
    expect found.walls[0].between == ["small", "left"]
      and found.walls[0].bulge.is_near(math.pi / 4.0, 1e-5)
  })
}

// Like `free_swaps`, but with pins.
const pinned_swaps: [u8] = embed "../test/swaps/pinned.json"

test "a scene that needs several swaps settles at the first attempt" with scenarios {
  (source, swaps) = each((free_swaps, 5), (pinned_swaps, 7))
  with_tool(() => {
    write_file("s.json", source)
    expect run_command("s.json --attempts 1 -o s.svg --report r.json")
      == CommandResult { stderr: "foam: settled 30 bubbles after {swaps} swaps\n" }
    found = saved_report("r.json")
    expect found.swaps == swaps
    expect found.bubbles.map(bubble => bubble.name) == List.filled_by(30, i => "b{i}")
  })

  given = scene_file.parse(source)
  laws.expect_settled(given, outcome_of(given, attempts: 1))
}

test "a foam that doesn't settle is drawn, but never called settled" with scenarios {
  with_tool(() => {
    result =
      run_command("- --attempts 2", input: one_bubble.replace("0.3]", `0.3], "pinned": true`))
    expect result.exit_code == 1
    expect result.stderr == "foam: not settled: \"a\" couldn't be held on its pin\n"
    expect result.stdout.contains("<title>Foam that did not settle</title>")
    expect run_command("one.json --attempts 0").exit_code == 2
  })
}

test "the exit code, the message, the drawing and the report all give one verdict" with scenarios {
  (before, after, problem) = each(
    (`false`, `false`, ""),
    (`[1, 1], "pinned": false`, `[0.1, 1], "pinned": true`, `"left" couldn't be held on its pin`),
    (`[0, 2]], "tolerance": 0.0001`, `[0.1, 2.3]], "tolerance": 1e-300`, "isn't within tolerance"),
  )

  with_tool(() => {
    result =
      run_command("- --attempts 1 --report r.json", input: three_bubbles.replace(before, after))
    found = saved_report("r.json")
    is_settled = problem == ""
    expect result.exit_code == if is_settled { 0 } else { 1 }
    expect result.stderr.starts_with(if is_settled { "foam: settled" } else { "foam: not settled" })
    expect result.stderr.contains(problem) and found.problems.join("; ").contains(problem)
    expect result.stdout.contains("<title>Settled foam</title>") == is_settled
    expect found.settled == is_settled
  })
}

test "a drawing that can't be saved is reported" with scenarios {
  with_tool(() => {
    expect run_command("one.json -o nowhere/one.svg").exit_code == 3
  })
}

test "a drawing whose folder is missing is named, and nothing is written" with scenarios {
  with_tool(() => {
    result = run_command("- --out nowhere/still.svg", input: two_bubbles)
    expect result.exit_code == 3 and result.stdout == "" and result.stderr.contains("nowhere")
    expect read_file("nowhere/still.svg") is none
  })
}
