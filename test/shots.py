#!/usr/bin/env python3
# Plays ordinary shots, in which a pinned bubble crosses the foam or swells, and the longest one,
# with the built program, $PROGRAM. It checks each frame's files against that frame's keys, and the
# lines against the files.
import math
import random

from shooting import HEIGHT, WIDTH, longest_shot, play, random_bubbles, shot_in_box


def check_ordinary(seed, start, end, swell):
    bubbles = random_bubbles(random.Random(seed), 150)
    key = {"frame": 100, "area": 2 * swell, "center": [end, 500]}
    bubbles[75].update(area=2, center=[start, 500], pinned=True, keys=[key])
    run, frames = play(shot_in_box(bubbles, 100))
    assert run.returncode == 0, run.stderr

    before = None
    for frame, (drawing, report, line) in enumerate(frames, 1):
        assert b"Settled foam" in drawing
        done = (frame - 1) / 99
        shares = [bubble["area"] for bubble in bubbles]
        shares[75] *= 1 + (swell - 1) * done
        scale = WIDTH * HEIGHT / sum(shares)
        for bubble, share, found in zip(bubbles, shares, report["bubbles"], strict=True):
            assert found["name"] == bubble["name"]
            assert abs(found["area"] / (share * scale) - 1) <= 0.001
        hero = report["bubbles"][75]
        pin = [start + (end - start) * done, 500]
        assert math.dist(hero["center"], pin) <= 0.01 * math.sqrt(hero["area"])

        sides = [wall["between"] for wall in report["walls"]]
        pairs = {tuple(sorted(int(name[1:]) for name in names)) for names in sides}
        parted, met = (sorted(before - pairs), sorted(pairs - before)) if before else ([], [])
        pops = [(pair, "part") for pair in parted] + [(pair, "meet") for pair in met]
        assert line == f"frame {frame}: settled" + "".join(
            f'; "b{a}" and "b{b}" {verb}' for (a, b), verb in pops
        )
        assert max(len(parted), len(met)) <= report["swaps"]
        before = pairs
    assert any("meet" in frame.line for frame in frames)


for seed in range(2):
    check_ordinary(seed, start=375, end=1125, swell=1)
    check_ordinary(seed, start=750, end=750, swell=4)

run, frames = play(longest_shot(doubled_at=9999))
assert run.returncode == 0, run.stderr
assert [frame.line for frame in frames] == [f"frame {frame}: settled" for frame in range(1, 10000)]
assert abs(frames[-1].report["bubbles"][0]["area"] / 1e6 - 1) <= 0.001
