# What test/shots.py and test/loops.py share: their scenes, and a way to play one with the built
# program, $PROGRAM. It checks none of their rules.
import collections
import json
import os
import pathlib
import subprocess
import tempfile

WIDTH, HEIGHT = 1500, 1000
BOX = [[0, 0], [WIDTH, 0], [WIDTH, HEIGHT], [0, HEIGHT]]

Frame = collections.namedtuple("Frame", "drawing report line")


def shot_in_box(bubbles, frames):
    return {"outline": BOX, "fit_areas": True, "frames": frames, "bubbles": bubbles}


def random_bubbles(rng, count):
    return [
        {
            "name": f"b{i}",
            "area": 3 ** rng.random(),
            "center": [WIDTH * rng.random(), HEIGHT * rng.random()],
        }
        for i in range(count)
    ]


# Two bubbles, for as many frames as a shot may have. The first has doubled by the given frame.
def longest_shot(doubled_at):
    pair = [
        {"name": "a", "area": 1, "center": [400, 500], "keys": [{"frame": doubled_at, "area": 2}]},
        {"name": "b", "area": 1, "center": [1100, 500]},
    ]
    return shot_in_box(pair, 9999)


# Returns the finished run and its frames. Each has to have one line and two files.
def play(scene):
    with tempfile.TemporaryDirectory(dir=".") as parent:
        folder = pathlib.Path(parent, "shot")
        run = subprocess.run(
            [os.environ["PROGRAM"], "-", "--shot", folder],
            input=json.dumps(scene),
            capture_output=True,
            text=True,
        )
        lines = run.stdout.splitlines()
        assert len(lines) == scene["frames"], run.stderr
        assert len(os.listdir(folder)) == 2 * scene["frames"]
        frames = [
            Frame(
                (folder / f"{frame:04}.svg").read_bytes(),
                json.loads((folder / f"{frame:04}.json").read_text()),
                line,
            )
            for frame, line in enumerate(lines, 1)
        ]
    return run, frames
