// The scenes in examples/ run as README.md shows.
import server/scenarios { CommandResult, run_command }
import ./main { drawing_of, expect_settled_shot, with_tool }

const still: [u8] = embed "../examples/suds.json"
const shot: [u8] = embed "../examples/shot.json"
const looping: [u8] = embed "../examples/loop.json"

test "the example of a still settles" with scenarios {
  with_tool(() => {
    expect run_command("- --out suds.svg --report suds.json", input: still.utf8_lossy())
      == CommandResult { stderr: "foam: settled 17 bubbles after 0 swaps\n" }
  })
}

test "the example of a shot pushes two bubbles apart" with scenarios {
  with_tool(() => expect_settled_shot(shot.utf8_lossy(), 6, [(5, `"a" and "b" part`)]))
}

test "the example of a loop moves, and closes" with scenarios {
  with_tool(() => {
    expect_settled_shot(looping.utf8_lossy(), 24)
    expect drawing_of(24) == drawing_of(1) and drawing_of(12) != drawing_of(1)
  })
}
