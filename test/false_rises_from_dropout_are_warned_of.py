#!/usr/bin/env python3
"""Draws silent regions whose pixels fade out of use, and expects a warning of any rise in them.

A strong, true rise must get no such warning. An argument sets the number of recordings.
"""
import math
import random
import re
import sys

from camera import Camera
from filming import analyze

CAMERA = Camera(gain=2, read_noise=2)
BRIGHT = 20000
SILENT, FIRING, STEADY = range(1, 5), 5, range(6, 13)


def draw_silent(min_reference):
    """Returns the signal and reference of each pixel. Some may have far more reference than the others."""
    level = min_reference * random.uniform(1, 1.8)
    spread = random.choice([0, 0.2, 1])
    edge = [level * (1 + spread * random.uniform(-1, 1)) for _ in range(random.choice([5, 30, 100]))]
    nucleus = [1000] * random.choice([0, 0, 10, 100])
    return [(500, reference) for reference in edge + nucleus]


def draw_hovering(min_reference, last_share):
    """Its edge ends up so near min_reference that many of its pixels are kept, and drop out through noise."""
    return [(500, min_reference * random.uniform(0.95, 1.05) / last_share)] * 200 + [(500, 1000)] * 100


def check(seed):
    """Returns the number of false rises."""
    random.seed(seed)
    frames = 100
    min_reference = random.choice([15, 60])
    share, quick = random.choice([0, 1 / 3, 1 / 3]), random.uniform(2, 20)
    slow = frames * random.choice([2, 10, 100])

    def left(frame):
        return share * math.exp(-frame / quick) + (1 - share) * math.exp(-frame / slow)

    regions = [draw_silent(min_reference) for _ in SILENT]
    regions += [[(5000, 5000)] * 20 + [(60, 1.3 * min_reference)] * 5] + [[(BRIGHT, BRIGHT)] for _ in STEADY]
    regions.append(draw_hovering(min_reference, left(frames)))
    first = random.randrange(frames // 10, frames - 5)

    pixels = [(label, *pixel) for label, region in enumerate(regions, 1) for pixel in region]
    counts = {"signal": [], "reference": []}
    for frame in range(frames):
        firing = 2 if first <= frame < first + 4 else 1
        counts["signal"].append([CAMERA.count(signal * (firing if label == FIRING else 1)) for label, signal, _ in pixels])
        counts["reference"].append([CAMERA.count(reference * left(frame)) for _, _, reference in pixels])

    _, rises = analyze([label for label, _, _ in pixels], counts, CAMERA.settings(min_reference))
    found = {(row["region"], row["first_frame"], row["last_frame"]) for row in rises}
    with open("out/summary.txt") as file:
        doubted = set(re.findall(r"region (\d+)'s rise in frames (\d+) to (\d+) may only be", file.read()))

    assert found - doubted == {(str(FIRING), str(first), str(first + 3))}, (seed, first, found, doubted)
    return len(doubted)


if __name__ == "__main__":
    assert sum(check(seed) for seed in range(int(sys.argv[1]) if len(sys.argv) > 1 else 40)) > 0
