#!/usr/bin/env python3
# Settles 3,000 bubbles in a heart with the built program, $PROGRAM, and measures the drawing itself.
import collections
import json
import math
import os
import random
import re
import subprocess
import xml.etree.ElementTree as xml

COUNT = 3000
PINS = [complex(-7, 4), complex(7, 4), complex(0, -6)]


def sides(corners):
    return zip(corners, corners[1:] + corners[:1])


def cross(a, b):
    return (a.conjugate() * b).imag


def area(corners):
    return sum(cross(a, b) for a, b in sides(corners)) / 2


def center(corners):
    return sum((a + b) * cross(a, b) for a, b in sides(corners)) / (6 * area(corners))


def contains(corners, spot):
    crossed = [(a, b) for a, b in sides(corners) if (a.imag > spot.imag) != (b.imag > spot.imag)]
    return sum((cross(b - a, spot - a) > 0) == (b.imag > a.imag) for a, b in crossed) % 2 == 1


def distance_to(corners, spot):
    return min(
        abs(spot - a - (b - a) * min(max(((spot - a) / (b - a)).real, 0), 1))
        for a, b in sides(corners)
    )


def trace(path):
    points = []
    for command, text in re.findall(r"([MLC])([^MLCZ]*)", path.get("d")):
        numbers = [float(word) for word in text.split()]
        given = [complex(x, y) for x, y in zip(numbers[::2], numbers[1::2])]
        if command == "C":
            a, b, c, d = points[-1], *given
            for t in (i / 24 for i in range(1, 24)):
                u = 1 - t
                points.append(u**3 * a + 3 * u * u * t * b + 3 * u * t * t * c + t**3 * d)
        points.append(given[-1])
    return points


heart = [
    complex(
        16 * math.sin(t) ** 3,
        13 * math.cos(t) - 5 * math.cos(2 * t) - 2 * math.cos(3 * t) - math.cos(4 * t),
    )
    for t in (math.tau * i / 40 for i in range(40))
]
rng = random.Random(1)
centers = list(PINS)
while len(centers) < COUNT:
    spot = complex(rng.uniform(-16, 16), rng.uniform(-17, 12))
    if contains(heart, spot):
        centers.append(spot)
shares = [20 ** rng.random() for _ in centers]
scale = abs(area(heart)) / sum(shares)
bubbles = [
    {"name": f"b{i}", "area": shares[i] * scale, "center": [at.real, at.imag], "pinned": at in PINS}
    for i, at in enumerate(centers)
]
scene = json.dumps({"outline": [[at.real, at.imag] for at in heart], "bubbles": bubbles})
run = subprocess.run(
    [os.environ["PROGRAM"], "-", "--attempts", "1"],
    input=scene.encode(),
    stdout=subprocess.PIPE,
    check=True,
)
groups = {group.get("id"): group for group in xml.fromstring(run.stdout)}

assert len(groups["bubbles"]) == COUNT
neighbors = {}
touching = collections.defaultdict(list)  # The bubbles whose borders pass through each point.
for bubble, path in zip(bubbles, groups["bubbles"]):
    name, _, beside = path[0].text.split("; ")
    assert name == bubble["name"] + (" (pinned)" if bubble["pinned"] else "")
    neighbors[bubble["name"]] = beside.removeprefix("next to ").split(", ")
    border = trace(path)
    for spot in set(border):
        touching[spot].append(bubble)
    assert abs(area(border) / bubble["area"] - 1) < 0.001, name
    if bubble["pinned"]:
        assert abs(center(border) - complex(*bubble["center"])) < 0.01 * math.sqrt(bubble["area"])
assert all(name in neighbors[other] for name in neighbors for other in neighbors[name])

ends = collections.Counter(trace(wall)[end] for wall in groups["walls"] for end in (0, -1))
for spot, walls in ends.items():
    assert walls == (1 if distance_to(heart, spot) < 1e-6 else 3), spot

# Each wall has two bubbles along it, which are the ones that are called neighbors.
parted = set()
for wall in map(trace, groups["walls"]):
    around = touching[wall[0]] + touching[wall[-1]]
    names = collections.Counter(bubble["name"] for bubble in around)
    beside = [name for name, count in names.items() if count == 2]
    parted.add(frozenset(beside))

    # None is due to be swapped.
    length = sum(abs(b - a) for a, b in zip(wall, wall[1:]))
    width = math.sqrt(min(bubble["area"] for bubble in around))
    assert length >= 0.01 * width or ends[wall[0]] == ends[wall[-1]] == 1, beside
assert parted == {frozenset([name, other]) for name in neighbors for other in neighbors[name]}
