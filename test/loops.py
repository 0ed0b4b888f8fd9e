#!/usr/bin/env python3
# Plays random loops, and the longest one, with the built program, $PROGRAM. Each is compared with
# the same shot keyed back to its start by hand, which shows where its foam really goes.
import collections
import copy
import math
import random
import re

from shooting import HEIGHT, WIDTH, Frame, longest_shot, play, random_bubbles, shot_in_box


def keyed_back(loop):
    scene = copy.deepcopy(loop)
    del scene["loop"]
    for bubble in scene["bubbles"]:
        key = {"frame": scene["frames"], "area": bubble["area"]}
        if bubble.get("pinned"):
            key["center"] = bubble["center"]
        bubble.setdefault("keys", []).append(key)
    return scene


# The neighbors around each bubble, with "" for the outline, worked out from the walls' ends.
def rings(frame):
    sides = collections.defaultdict(list)
    for wall in frame.report["walls"]:
        (left, right), start, end = wall["between"], tuple(wall["from"]), tuple(wall["to"])
        sides[left].append((start, end, right))
        sides[right].append((end, start, left))

    found = {}
    for name, own in sides.items():
        ring, side = [], own[0]
        for _ in own:
            ring.append(side[2])
            after = min(own, key=lambda other: (other[0] != side[1], lap(side[1], other[0])))
            if after[0] != side[1]:
                ring.append("")
            side = after
        found[name] = min(ring[i:] + ring[:i] for i in range(len(ring)))
    return found


# How far around the box it is from one point to another, or infinity if that one's inside.
def lap(start, end):
    if min(end[0], end[1], WIDTH - end[0], HEIGHT - end[1]) > 1e-9:
        return math.inf
    first, second = (math.atan2(y - HEIGHT / 2, x - WIDTH / 2) for x, y in (start, end))
    return (second - first) % math.tau


# How far each bubble is from where the first frame has it, in the widths that it has there.
def drifts(frame, first):
    return {
        home["name"]: math.dist(bubble["center"], home["center"]) / math.sqrt(home["area"])
        for bubble, home in zip(frame.report["bubbles"], first.report["bubbles"], strict=True)
    }


def is_back(frame, first):
    return rings(frame) == rings(first) and max(drifts(frame, first).values()) <= 0.1


def check(loop):
    run, frames = play(loop)
    _, by_hand = play(keyed_back(loop))
    assert frames[:-1] == by_hand[:-1]

    first, last = frames[0], frames[-1]
    verdict = "settled" if first.report["settled"] else "not settled"
    line = f"frame {len(frames)}: {verdict}"
    if is_back(by_hand[-1], first):
        ending = "closed"
        report = first.report | {"swaps": by_hand[-1].report["swaps"]}
        line += "".join(by_hand[-1].line.partition(";")[1:])
        assert last == Frame(first.drawing, report, line)
    elif is_back(by_hand[-2], first):
        ending = "closed early"
        assert last == Frame(first.drawing, first.report | {"swaps": 0}, line)
    else:
        ending = "out of place" if rings(last) == rings(first) else "open"
        assert last == by_hand[-1]

    # Only a foam that's out of place has a bubble named, and that's the farthest.
    closing = run.stderr.splitlines()[-1]
    name, widths = max(drifts(last, first).items(), key=lambda item: item[1])
    named = [f'"{name}" is {widths:.2f} widths'] if ending == "out of place" else []
    assert re.findall(r'"\w+"(?: is \S+ widths)?', closing) == named

    is_settled = all(frame.report["settled"] for frame in frames)
    is_closed = ending.startswith("closed")
    assert run.returncode == (0 if is_settled and is_closed else 1)
    assert ("doesn't close" in run.stderr) == (not is_closed)
    return ending


def random_loop(seed, count, frames):
    rng = random.Random(seed)
    bubbles = random_bubbles(rng, count)
    key = {"frame": rng.randrange(2, frames), "area": bubbles[0]["area"] * 6 ** rng.uniform(-1, 1)}
    bubbles[0]["keys"] = [key]
    if rng.random() < 0.5:
        bubbles[0].update(center=[600, 500], pinned=True)
        key["center"] = [rng.uniform(400, 800), rng.uniform(400, 600)]
    return shot_in_box(bubbles, frames) | {"loop": True}


def small_loop(seed):
    return random_loop(seed, 2 + seed % 12, 3 + seed % 7)


assert {check(small_loop(seed)) for seed in range(150)} == {"closed", "out of place", "open"}
check(random_loop(0, 150, 100))

# These are rare. The first two swap away in their very last step, but only one was in place until
# then. The third comes back with all the same neighbors, but joined another way.
assert check(random_loop(12417, 6, 12)) == "closed early"
assert check(small_loop(1487)) == "open"
assert check(small_loop(337)) == "open"

run, frames = play(longest_shot(doubled_at=5000) | {"loop": True})
assert run.returncode == 0 and frames[-1].drawing == frames[0].drawing != frames[4999].drawing
