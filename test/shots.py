#!/usr/bin/env python3
# Plays the ticket's ordinary shots, and the longest one, with the built program, $PROGRAM. It
# checks each frame's files against that frame's keys, and the lines against the files.
import json
import math
import os
import pathlib
import random
import subprocess

BOX = [[0, 0], [1500, 0], [1500, 1000], [0, 1000]]


def play(scene, folder):
    run = subprocess.run(
        [os.environ["PROGRAM"], "-", "--shot", folder],
        input=json.dumps(scene),
        stdout=subprocess.PIPE,
        text=True,
        check=True,
    )
    assert len(os.listdir(folder)) == 2 * scene["frames"]
    return run.stdout.splitlines()


def check_ordinary(folder, seed, start, end, swell):
    rng = random.Random(seed)
    bubbles = [
        {
            "name": f"b{i}",
            "area": 3 ** rng.random(),
            "center": [1500 * rng.random(), 1000 * rng.random()],
        }
        for i in range(150)
    ]
    key = {"frame": 100, "area": 2 * swell, "center": [end, 500]}
    bubbles[75].update(area=2, center=[start, 500], pinned=True, keys=[key])
    lines = play({"outline": BOX, "fit_areas": True, "frames": 100, "bubbles": bubbles}, folder)
    assert len(lines) == 100

    before = None
    for frame, line in enumerate(lines, 1):
        report = json.loads(pathlib.Path(folder, f"{frame:04}.json").read_text())
        assert "Settled foam" in pathlib.Path(folder, f"{frame:04}.svg").read_text()
        done = (frame - 1) / 99
        shares = [bubble["area"] for bubble in bubbles]
        shares[75] *= 1 + (swell - 1) * done
        scale = 1500 * 1000 / sum(shares)
        for bubble, share, found in zip(bubbles, shares, report["bubbles"], strict=True):
            assert found["name"] == bubble["name"]
            assert abs(found["area"] / (share * scale) - 1) <= 0.001
        hero = report["bubbles"][75]
        pin = [start + (end - start) * done, 500]
        assert math.dist(hero["center"], pin) <= 0.01 * math.sqrt(hero["area"])

        sides = [wall["between"] for wall in report["walls"]]
        pairs = {tuple(sorted(int(name[1:]) for name in names)) for names in sides}
        parted, met = (sorted(before - pairs), sorted(pairs - before)) if before else ([], [])
        pops = [(pair, "part") for pair in parted] + [(pair, "meet") for pair in met]
        assert line == f"frame {frame}: settled" + "".join(
            f'; "b{a}" and "b{b}" {verb}' for (a, b), verb in pops
        )
        assert max(len(parted), len(met)) <= report["swaps"]
        before = pairs
    assert any("meet" in line for line in lines)


for seed in range(2):
    check_ordinary(f"crossing-{seed}", seed, start=375, end=1125, swell=1)
    check_ordinary(f"swelling-{seed}", seed, start=750, end=750, swell=4)

pair = [
    {"name": "a", "area": 1, "center": [400, 500], "keys": [{"frame": 9999, "area": 2}]},
    {"name": "b", "area": 1, "center": [1100, 500]},
]
lines = play({"outline": BOX, "fit_areas": True, "frames": 9999, "bubbles": pair}, "longest")
assert lines == [f"frame {frame}: settled" for frame in range(1, 10000)]
last = json.loads(pathlib.Path("longest/9999.json").read_text())
assert abs(last["bubbles"][0]["area"] / 1e6 - 1) <= 0.001
