#!/usr/bin/env python3
# Runs the built program, $PROGRAM, with a shot's results tied to its scene, its standard output and
# each other. It has to refuse, and leave every file as it was.
import pathlib
import subprocess
import tempfile

SCENE = """{"outline": [[0, 0], [2, 0], [0, 1]], "frames": 3,
  "bubbles": [{"name": "a", "area": 1, "center": [0.5, 0.3]}]}"""
SHOT = '"$PROGRAM" scene --shot shot'
CASES = [
    ("ln -s ../scene shot/0003.json", SHOT),
    ("ln scene shot/0002.svg", SHOT),
    ("ln scene shot/0002.svg", '"$PROGRAM" - --shot shot < scene'),
    ("cp scene shot/0002.json", '"$PROGRAM" - --shot shot < shot/0002.json'),
    ("cp scene shot/0002.json", '"$PROGRAM" /dev/stdin --shot shot < shot/0002.json'),
    ("mv scene shot/0002.json; ln -s shot/0002.json scene", SHOT),
    ("cp scene shot/0002.json; ln -s shot link", '"$PROGRAM" shot/0002.json --shot link'),
    ("echo old > shot/0001.svg; ln -s 0001.svg shot/0003.svg", SHOT),
    ("echo old > shot/0001.svg; ln shot/0001.svg shot/0001.json", SHOT),
    ("ln -s 0001.svg shot/0003.json", SHOT),
    ("ln -s 0003.svg shot/0001.json", SHOT),
    ("echo old > shot/0002.svg", SHOT + " >> shot/0002.svg"),
    ("true", SHOT + " >> scene"),
]


def run(setup, command):
    with tempfile.TemporaryDirectory(dir=".") as name:
        folder = pathlib.Path(name)
        (folder / "scene").write_text(SCENE)
        (folder / "shot").mkdir()
        subprocess.run(setup, shell=True, cwd=folder, check=True)
        before = {file: file.read_bytes() for file in folder.rglob("*") if file.is_file()}
        result = subprocess.run(command, shell=True, cwd=folder, capture_output=True, text=True)
        after = {file: file.read_bytes() for file in folder.rglob("*") if file.is_file()}
        changed = {file.name for file in before | after if before.get(file) != after.get(file)}
        return result.returncode, "overwrite" in result.stderr, changed


for case in CASES:
    assert run(*case) == (2, True, set()), (case, run(*case))

# A link to any other file isn't followed, so the shot stops there.
for target in ["other", "shot/other"]:
    setup = f"echo old > {target}; ln -s ../{target} shot/0002.svg"
    assert run(setup, SHOT) == (3, False, {"0001.svg", "0001.json"}), (target, run(setup, SHOT))

# The limits keep it from seeing that a link out of the folder leads to a redirected scene.
redirected = run("ln -s ../scene shot/0002.svg", '"$PROGRAM" - --shot shot < scene')
assert redirected == (3, False, {"0001.svg", "0001.json"})

# The lines are a result too.
assert run("true", SHOT + " > /dev/full") == (3, False, {"0001.svg", "0001.json"})
assert run("true", SHOT + " > shot/log")[0] == 0
