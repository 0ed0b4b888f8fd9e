// Shots, played by the command. test/shots.py plays large ones.
import server/scenarios { CommandResult, read_file, run_command, write_file }
import ./main {
  drawing_of, expect_settled_shot, report_of, saved, saved_report, three_bubbles, with_tool,
}

const parting = """
  \{"outline": [[0, 0], [200, 0], [200, 200], [0, 200]], "frames": 8, "bubbles": [
    \{"name": "a", "area": 6000, "center": [50, 30],
      "keys": [\{"frame": 4, "area": 1200}, \{"frame": 7, "area": 8400}]},
    \{"name": "b", "area": 6000, "center": [150, 30],
      "keys": [\{"frame": 4, "area": 1200}, \{"frame": 7, "area": 8400}]},
    \{"name": "c", "area": 28000, "center": [100, 130],
      "keys": [\{"frame": 4, "area": 37600}, \{"frame": 7, "area": 23200}]}]}
  """

test "a shot is one foam, which remembers where it has been" with scenarios {
  with_tool(() => {
    expect_settled_shot(parting, 8, [(4, `"a" and "b" part`), (7, `"a" and "b" meet`)])

    reports = List.filled_by(8, i => report_of(i + 1))
    expect reports[1..].map(found => found.swaps) == [0, 0, 1, 0, 0, 1, 0]
    for i, area in [6000.0, 4400.0, 2800.0, 1200.0, 3600.0, 6000.0, 8400.0, 8400.0] {
      expect reports[i].settled and reports[i].bubbles[0].area.is_near(area, 0.001 * area)
    }

    // Frames 1 and 6 ask for the same areas.
    expect reports[0].walls.size == 3 and drawing_of(1).contains("next to b, c")
    expect reports[5].walls.size == 2 and not drawing_of(6).contains("next to b, c")
    expect drawing_of(8) == drawing_of(7) and read_file("shot/0009.svg") is none
  })
}

test "a shot's first frame is what the scene gives without --shot" with scenarios {
  with_tool(() => {
    expect run_command("- --shot shot", input: parting).exit_code == 0
    still = run_command("- --report r.json", input: parting)
    expect still.exit_code == 0 and still.stdout == drawing_of(1)
    expect saved("r.json") == saved("shot/0001.json")
  })
}

test "a pressure has one color throughout a shot" with scenarios {
  with_tool(() => {
    expect run_command("- --shot shot", input: parting).exit_code == 0
    var fills = List<(F64, Text)>()
    for frame in 1..=8 {
      for i, bubble in report_of(frame).bubbles {
        drawing = drawing_of(frame)
        rest = drawing.cut_text("id='bubble-{i}' fill='#").1 else panic("it's drawn")
        fills.push((bubble.pressure, "{rest[..6]}"))
      }
    }

    // The green falls as the pressure rises, whichever frames the two are in.
    fills.sort_by(((pressure, _)) => pressure)
    for i in 1..fills.size {
      ((lower, before), (higher, after)) = (fills[i - 1], fills[i])
      expect if higher > lower + 1e-3 {
        after[2..4] < before[2..4]
      } else {
        after[2..4] <= before[2..4]
      }
    }
  })
}

const ace = """
  \{"outline": [[0, 0], [200, 0], [200, 200], [0, 200]], "frames": 3, "fit_areas": true, "bubbles": [
    \{"name": "zed", "area": 1, "center": [150, 30]},
    \{"name": "big", "area": 4, "center": [100, 130], "keys": [\{"frame": 3, "area": 52}]},
    \{"name": "the \\"ace\\"", "area": 1, "center": [50, 30]}]}
  """

test "a pop's names are quoted, and in the scene's order" with scenarios {
  with_tool(() => expect_settled_shot(ace, 3, [(2, `"zed" and "the \"ace\"" part`)]))
}

test "keys that scale every area alike leave the drawing as it was" with scenarios {
  keyed = three_bubbles
    .replace(`"tolerance"`, `"frames": 7, "tolerance"`)
    .replace(`"area": 1,`, `"area": 1, "keys": [{"frame": 7, "area": 0.3}],`)
    .replace(`"area": 7,`, `"area": 7, "keys": [{"frame": 7, "area": 2.1}],`)
    .replace(`"area": 8,`, `"area": 8, "keys": [{"frame": 7, "area": 2.4}],`)
  with_tool(() => {
    expect run_command("- --shot shot", input: keyed).exit_code == 0
    for frame in 2..=7 { expect drawing_of(frame) == drawing_of(1) }
  })
}

const straining = """
  \{"outline": [[0, 0], [300, 0], [300, 100], [0, 100]], "frames": 3, "bubbles": [
    \{"name": "hero", "area": 15000, "center": [75, 50], "pinned": true,
      "keys": [\{"frame": 2, "center": [20, 50]}, \{"frame": 3, "center": [75, 50]}]},
    \{"name": "other", "area": 15000, "center": [225, 50]}]}
  """

test "a frame that doesn't settle is drawn in red, and the shot goes on" with scenarios {
  with_tool(() => {
    expect run_command("- --shot new/shot", input: straining) == CommandResult {
      exit_code: 1,
      stdout: "frame 1: settled\nframe 2: not settled\nframe 3: settled\n",
      stderr: "foam: frame 2: not settled: \"hero\" couldn't be held on its pin\n"
        + "foam: not settled: 1 of 3 frames\n",
    }

    for frame in 1..=3 {
      expect saved("new/shot/000{frame}.svg").contains("#c62828") == (frame == 2)
      expect saved_report("new/shot/000{frame}.json").settled == (frame != 2)
    }

    expect run_command("- --out still.svg", input: straining)
      == CommandResult { stderr: "foam: settled 2 bubbles after 0 swaps\n" }
  })
}

test "a shot stops at the first result that can't be written" with scenarios {
  with_tool(() => {
    write_file("shot/0002.{each("svg", "json")}/in-the-way", "")
    result = run_command("- --shot shot", input: straining)
    expect result.exit_code == 3 and result.stdout == "frame 1: settled\n"
    expect report_of(1).settled and read_file("shot/0003.svg") is none
    expect run_command("- --shot one.json", input: straining).exit_code == 3
  })
}
