// No result overwrites the scene or another result. Links and redirects are tried by
// test/overwrites.py and test/shot_overwrites.py.
import server/scenarios { read_file, run_command, write_file }
import ./main { one_bubble, refusal, saved, sliding, two_bubbles, with_tool }

test "the scene is never overwritten" with scenarios {
  with_tool(() => {
    expect run_command("one.json -o ./one.json") == refusal("the drawing would overwrite the scene")
    expect run_command("one.json --report one.json")
      == refusal("the report would overwrite the scene")
    expect read_file("one.json") == one_bubble
  })
}

test "the report doesn't overwrite the drawing" with scenarios {
  with_tool(() => {
    expect run_command("one.json -o both --report both")
      == refusal("the report would overwrite the drawing")
    expect saved("both").starts_with("<svg")

    write_file("old.svg", "old")
    expect run_command("one.json -o old.svg --report old.svg")
      == refusal("the report would overwrite the drawing")
    expect read_file("old.svg") == "old"
  })
}

test "a new drawing isn't overwritten by a report that spells its name another way" with scenarios {
  with_tool(() => {
    expect run_command("- --out still.svg --report ./still.svg", input: two_bubbles)
      == refusal("the report would overwrite the drawing")
    expect saved("still.svg").starts_with("<svg")
  })
}

test "a shot never overwrites its scene, and writes nothing if it would" with scenarios {
  name = each("0001.svg", "0002.json", "0004.json")
  with_tool(() => {
    write_file("shot/{name}", sliding)
    expect run_command("shot/{name} --shot ./shot") == refusal("{name} would overwrite the scene")
    expect saved("shot/{name}") == sliding and read_file("shot/0001.json") is none

    write_file("shot/0005.json", sliding)
    expect run_command("shot/0005.json --shot shot").exit_code == 0
    expect saved("shot/0005.json") == sliding
  })
}
