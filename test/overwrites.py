#!/usr/bin/env python3
# Runs the built program, $PROGRAM, with every way of connecting its scene, drawing and report to
# three files. It has to write both results, or else refuse and leave every file as it was.
import itertools
import os
import pathlib
import subprocess

SCENE = b"""{"outline": [[0, 0], [2, 0], [0, 1]],
  "bubbles": [{"name": "a", "area": 1, "center": [0.5, 0.3]}]}"""
BEFORE = {"scene": SCENE, "a": b"", "b": b""}


def name_for(file, way, stream):
    return {"name": file, "link": f"link-to-{file}", "device": stream}[way]


def is_right(scene_way, drawing, drawing_way, report, report_way):
    for file, contents in BEFORE.items():
        pathlib.Path(file).write_bytes(contents)

    args = ["-" if scene_way == "redirect" else name_for("scene", scene_way, "/dev/stdin")]
    if drawing_way != "redirect":
        args += ["--out", name_for(drawing, drawing_way, "/dev/stdout")]
    args += ["--report", name_for(report, report_way, None)]
    with open("scene", "rb") as source, open(drawing, "ab") as sink:
        code = subprocess.run(
            [os.environ["PROGRAM"], *args],
            stdin=source if scene_way in ("redirect", "device") else subprocess.DEVNULL,
            stdout=sink if drawing_way in ("redirect", "device") else subprocess.DEVNULL,
            stderr=subprocess.DEVNULL,
        ).returncode

    after = {file: pathlib.Path(file).read_bytes() for file in BEFORE}
    if len({"scene", drawing, report}) < 3:
        return code == 2 and after == BEFORE
    return (
        code == 0
        and after["scene"] == SCENE
        and after[drawing].startswith(b"<svg")
        and after[report].startswith(b"{")
    )


for file in BEFORE:
    os.symlink(file, f"link-to-{file}")
ways = ["name", "link", "redirect", "device"]
cases = list(itertools.product(ways, BEFORE, ways, BEFORE, ["name", "link"]))
wrong = [case for case in cases if not is_right(*case)]
assert not wrong, f"{len(wrong)} of {len(cases)} went wrong, such as {wrong[0]}"

# A terminal is both standard input and standard output, and nothing in it can be overwritten.
keyboard, terminal = os.openpty()
for scene in ["-", "/dev/stdin"]:
    os.write(keyboard, SCENE + b"\n\x04")
    subprocess.run(
        [os.environ["PROGRAM"], scene], stdin=terminal, stdout=terminal, check=True, timeout=60
    )
