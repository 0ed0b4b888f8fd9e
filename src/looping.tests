// Loops: those that close, those that don't, and those that are refused. scene_file.tests has how
// their keys are read, and test/loops.py plays random ones.
import server/scenarios { CommandResult, read_file, run_command, write_file }
import ./main {
  drawing_of, expect_settled_shot, free_swaps, one_bubble, refusal, report_of, saved, settled_lines,
  three_bubbles, with_tool,
}
import ./report { Report }
import ./samples { rectangle, scene_of, with_areas }
import ./solving { outcome_of }

fn expect_first_again(frame: Int, swaps: Int) {
  expect drawing_of(frame) == drawing_of(1)
  expect saved("shot/{frame.zero_pad(4)}.json") == Report { ..report_of(1), swaps }.json()
}

const sliding_and_back = """
  \{"outline": [[0, 0], [300, 0], [300, 100], [0, 100]], "frames": 7, "loop": true, "bubbles": [
    \{"name": "left", "area": 8000, "center": [40, 50], "keys": [\{"frame": 3, "area": 12000}]},
    \{"name": "hero", "area": 10000, "center": [130, 50], "pinned": true,
      "keys": [\{"frame": 3, "center": [170, 50]}]},
    \{"name": "right", "area": 12000, "center": [240, 50], "keys": [\{"frame": 3, "area": 8000}]}]}
  """

test "a loop goes back to its start, and ends on the drawing that it began with" with scenarios {
  with_tool(() => {
    expect_settled_shot(sliding_and_back, 7)

    for i, x in [130.0, 150.0, 170.0, 160.0, 150.0, 140.0, 130.0] {
      expect report_of(i + 1).bubbles[1].center[0].is_near(x, 1.0)
    }

    expect_first_again(7, swaps: 0)
    expect run_command("-", input: sliding_and_back).stdout == drawing_of(1)
  })
}

test "a shot whose loop is false may have a key at its last frame, and stays there" with scenarios {
  source = sliding_and_back.replace(`"frames": 7, "loop": true`, `"frames": 3, "loop": false`)
  with_tool(() => {
    expect_settled_shot(source, 3)
    expect report_of(3).bubbles[1].center[0].is_near(170.0, 1.0)
  })
}

test "a loop of one frame is just that frame, and one of two shows it twice" with scenarios {
  frames = each(1, 2)
  still = each(one_bubble, three_bubbles, free_swaps.utf8_lossy())
  source = still.replace(`"bubbles"`, `"loop": true, "frames": ` + "{frames}" + `, "bubbles"`)
  with_tool(() => {
    expect_settled_shot(source, frames)
    expect drawing_of(1) == run_command("- --report r.json", input: still).stdout
    expect saved("shot/0001.json") == saved("r.json")
    if frames == 2 { expect_first_again(2, swaps: 0) }
    expect read_file("shot/000{frames + 1}.svg") is none
  })
}

const parting_and_back = """
  \{"outline": [[0, 0], [200, 0], [200, 200], [0, 200]], "frames": 8, "loop": true, "bubbles": [
    \{"name": "a", "area": 8400, "center": [50, 30], "keys": [\{"frame": 4, "area": 1200}]},
    \{"name": "b", "area": 8400, "center": [150, 30], "keys": [\{"frame": 4, "area": 1200}]},
    \{"name": "c", "area": 23200, "center": [100, 130], "keys": [\{"frame": 4, "area": 37600}]}]}
  """

test "the swap that closes a loop is listed and counted" with scenarios {
  with_tool(() => {
    expect_settled_shot(parting_and_back, 8, [(4, `"a" and "b" part`), (8, `"a" and "b" meet`)])

    expect_first_again(8, swaps: 1)
  })
}

const nearly_back = """
  \{"outline": [[0, 0], [300, 0], [300, 200], [150, 200], [150, 180], [0, 180]], "fit_areas": true,
    "frames": 24, "loop": true, "bubbles": [
    \{"name": "a", "area": 5, "center": [220, 144], "keys": [\{"frame": 12, "area": 10}]},
    \{"name": "b", "area": 3, "center": [59, 105]},
    \{"name": "c", "area": 4, "center": [187, 131]}]}
  """

test "a loop that comes back 0.08 widths from its place closes" with scenarios {
  with_tool(() => {
    expect_settled_shot(nearly_back, 24)
    expect_first_again(24, swaps: 0)
  })
}

const straining_and_back = """
  \{"outline": [[0, 0], [300, 0], [300, 100], [0, 100]], "frames": 3, "loop": true, "bubbles": [
    \{"name": "hero", "area": 15000, "center": [75, 50], "pinned": true,
      "keys": [\{"frame": 2, "center": [20, 50]}]},
    \{"name": "other", "area": 15000, "center": [225, 50]}]}
  """

test "a loop closes after a frame that didn't settle" with scenarios {
  with_tool(() => {
    expect run_command("- --shot shot", input: straining_and_back) == CommandResult {
      exit_code: 1,
      stdout: "frame 1: settled\nframe 2: not settled\nframe 3: settled\n",
      stderr: "foam: frame 2: not settled: \"hero\" couldn't be held on its pin\n"
        + "foam: not settled: 1 of 3 frames\n",
    }

    expect_first_again(3, swaps: 0)
  })
}

test "a loop whose first frame didn't settle ends on that frame too" with scenarios {
  source = straining_and_back
    .replace(`[20, 50]}`, `[75, 50]}`)
    .replace(`[75, 50], "pinned"`, `[20, 50], "pinned"`)
  with_tool(() => {
    result = run_command("- --shot shot", input: source)
    expect result.exit_code == 1 and result.stderr.ends_with("not settled: 2 of 3 frames\n")
    expect result.stdout == "frame 1: not settled\nframe 2: settled\nframe 3: not settled\n"
    expect_first_again(3, swaps: 0)
  })
}

test "a loop isn't closed by a swap that the foam never made" with scenarios {
  // At this size, "a" and "b" stay together if they start so, but don't meet again once parted.
  source = parting_and_back.replace("8400", "6000").replace("23200", "28000")
  with_tool(() => {
    expect run_command("- --shot shot", input: source) == CommandResult {
      exit_code: 1,
      stdout: settled_lines(8, [(4, `"a" and "b" part`)]),
      stderr: "foam: the loop doesn't close, since the walls of frame 8 aren't joined as in frame 1\n",
    }

    last = report_of(8)
    expect report_of(1).bubbles[0].neighbors == ["b", "c"] and last.bubbles[0].neighbors == ["c"]
    expect last.settled and last.swaps == 0 and last.bubbles[0].area.is_near(6000.0, 6.0)
    expect run_command("- --out still.svg", input: source).exit_code == 0
  })
}

const jumping = """
  \{"outline": [[0, 0], [300, 0], [300, 200], [0, 200]], "fit_areas": true, "frames": 24,
    "loop": true, "bubbles": [
    \{"name": "big", "area": 4, "center": [252, 72], "keys": [\{"frame": 12, "area": 2}]},
    \{"name": "drifter", "area": 2, "center": [204, 151], "keys": [\{"frame": 12, "area": 4}]},
    \{"name": "swell", "area": 3, "center": [26, 63], "keys": [\{"frame": 12, "area": 9}]}]}
  """

const straying = """
  \{"outline": [[60, 0], [240, 0], [300, 60], [300, 140], [240, 200], [60, 200], [0, 140], [0, 60]],
    "fit_areas": true, "frames": 24, "loop": true, "bubbles": [
    \{"name": "stray", "area": 4, "center": [256, 58], "keys": [\{"frame": 12, "area": 8}]},
    \{"name": "b", "area": 2, "center": [60, 142]},
    \{"name": "c", "area": 2, "center": [76, 90]},
    \{"name": "d", "area": 5, "center": [145, 120]}]}
  """

test "a loop that comes back out of place doesn't close, and names the farthest bubble"
    with scenarios {
  (source, stray) = each((jumping, `"drifter" is 0.69`), (straying, `"stray" is 0.14`))
  with_tool(() => {
    expect run_command("- --shot shot", input: source) == CommandResult {
      exit_code: 1,
      stdout: settled_lines(24),
      stderr: "foam: the loop doesn't close, since in frame 24 {stray} widths from its place in frame 1\n",
    }

    // The last frame goes on from the one before, with no jump.
    for i, bubble in report_of(24).bubbles {
      before = report_of(23).bubbles[i].center
      expect (bubble.center[0] - before[0]).hypot(bubble.center[1] - before[1]) < 10.0
    }
  })
}

// Bubbles of these areas in a row, along a strip that's 1 high.
fn in_a_row(areas: [F64]) -> Outcome {
  centers = List.filled_by(areas.size, i => (areas[..i].sum() + areas[i] / 2.0, 0.5))
  scene = with_areas(scene_of(rectangle(areas.sum(), 1.0), centers), areas)
  outcome_of(scene)
}

test "a loop closes only from a foam that's joined as it began and in place, and counts its swaps" {
  // The first bubble is 2 wide, and its center moves by half of what it gains.
  opening = Outcome { ..in_a_row([4.0, 9.0, 9.0]), swaps: 7 }
  alike = Outcome { ..in_a_row([4.399, 8.601, 9.0]), swaps: 2 }
  adrift = Outcome { ..in_a_row([4.401, 8.599, 9.0]), swaps: 4 }
  shuffled = scene_of(rectangle(22.0, 1.0), [(11.0, 0.5), (4.0, 0.5), (18.0, 0.5)])
  unlike = Outcome { ..outcome_of(shuffled), swaps: 3 }

  away = each(unlike, adrift)
  for (earlier, reached, swaps) in [(away, alike, 2), (alike, alike, 2), (alike, away, 0)] {
    :closed(last) = end_loop(opening, earlier, reached) else panic("it closes")
    expect last.layout.cells == opening.layout.cells and last.swaps == swaps
  }

  expect end_loop(opening, away, unlike) is :open(:joined_another_way)
  expect end_loop(opening, away, adrift) is :open(:out_of_place(0, _))
}

test "the farthest stray is measured in widths, and a tie goes to the earlier bubble" {
  // The first two bubbles both move by 0.5.
  (areas, farthest) = each(([9.0, 4.0, 4.0], 1), ([4.0, 9.0, 4.0], 0), ([4.0, 4.0 - 1e-7, 4.0], 0))
  reached = in_a_row([areas[0] + 1.0, areas[1] - 1.0, areas[2]])
  :open(:out_of_place(bubble, widths)) =
    end_loop(in_a_row(areas), reached, reached) else panic("they're joined alike")
  expect bubble == farthest and widths.is_near(0.25, 1e-6)
}

const cutting_back = """
  \{"outline": [[0, 0], [600, 0], [600, 150], [250, 150], [250, 400], [0, 400]], "frames": 7,
    "loop": true, "fit_areas": true, "bubbles": [
    \{"name": "hero", "area": 1, "center": [500, 75], "pinned": true,
      "keys": [\{"frame": 2, "center": [100, 75]}, \{"frame": 3, "center": [100, 355]}]},
    \{"name": "rest", "area": 4, "center": [120, 120]}]}
  """

const out_of_step = """
  \{"outline": [[0, 0], [300, 0], [300, 100], [0, 100]], "frames": 4, "loop": true, "bubbles": [
    \{"name": "left", "area": 10000, "center": [50, 50],
      "keys": [\{"frame": 2, "area": 14000}, \{"frame": 3, "area": 14000}]},
    \{"name": "right", "area": 20000, "center": [200, 50], "keys": [\{"frame": 2, "area": 16000}]}]}
  """

const keyed_too_late = """
  \{"outline": [[0, 0], [300, 0], [300, 100], [0, 100]], "frames": 4, "loop": true,
    "fit_areas": true, "bubbles": [
    \{"name": "early", "area": 1, "center": [75, 50], "keys": [\{"frame": 3, "area": 2}]},
    \{"name": "tardy", "area": 1, "center": [225, 50], "keys": [\{"frame": 4, "area": 1}]}]}
  """

const frameless = """
  \{"outline": [[0, 0], [300, 0], [300, 100], [0, 100]], "loop": true, "bubbles": [
    \{"name": "left", "area": 10000, "center": [50, 50]},
    \{"name": "right", "area": 20000, "center": [200, 50]}]}
  """

test "a bad loop is refused, with or without --shot, and nothing is written" with scenarios {
  command = each("- --shot shot", "- --out shot/0001.svg")
  with_tool(() => {
    write_file("shot/0001.svg", "old")
    expect run_command(command, input: cutting_back)
      == refusal(`frame 5: the center of "hero" isn't inside the outline`)
    expect run_command(command, input: out_of_step) == refusal(
      `frame 3: the areas add up to 32000, but the outline holds 30000. To scale them, add "fit_areas": true`
    )
    expect run_command(command, input: keyed_too_late)
      == refusal(`"tardy" has a key at the last frame, which in a loop is frame 1 again`)
    expect run_command(command, input: frameless)
      == refusal(`the scene gives "loop", but has no "frames"`)
    expect drawing_of(1) == "old" and read_file("shot/0001.json") is none
  })
}
