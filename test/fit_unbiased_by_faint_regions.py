#!/usr/bin/env python3
"""Draws a few bright regions among many faint ones, and expects the bright ones' true activity back.

A faint region has next to no signal, or a reference that ends up near min_reference. An argument
sets the number of recordings.
"""
import math
import random
import sys

from camera import Camera
from filming import analyze

CAMERA = Camera(gain=2, read_noise=2)
MIN_REFERENCE, BRIGHT = 60, 20000


def draw_faint(kind, last_reference):
    """Returns the signal and reference of each of a region's pixels, before any fading."""
    if kind == "no signal":
        return [(random.uniform(-3, 3), 2000)]
    level = MIN_REFERENCE * random.uniform(0.7, 1.1) / last_reference
    return [(1000, level)] * random.choice([1, 20, 20])


def check(seed):
    random.seed(seed)
    frames = random.choice([100, 300])
    signal_rate, reference_rate = (random.uniform(0, 0.8) / frames for _ in range(2))
    leakage = random.choice([0, 0.125])
    bright = random.randint(1, 3)
    kinds = random.choice([["no signal"], ["near the limit"], ["no signal", "near the limit"]])
    regions = [[(BRIGHT, BRIGHT)]] * bright + [
        draw_faint(random.choice(kinds), math.exp(-reference_rate * frames)) for _ in range(random.choice([4, 20, 60]))
    ]
    first = random.randrange(frames // 10, frames - 5)
    brief = range(first, first + 4)

    labels = [label for label, pixels in enumerate(regions, 1) for _ in pixels]
    counts = {"signal": [], "reference": []}
    for frame in range(frames):
        lights = [
            (
                signal * math.exp(-signal_rate * frame) * (1.2 if label == 1 and frame in brief else 1),
                reference * math.exp(-reference_rate * frame),
            )
            for label, pixels in enumerate(regions, 1)
            for signal, reference in pixels
        ]
        counts["signal"].append([CAMERA.count(signal) for signal, _ in lights])
        counts["reference"].append([CAMERA.count(reference + leakage * signal) for signal, reference in lights])

    settings = CAMERA.settings(MIN_REFERENCE, reference=leakage)
    traces, rises = ([row for row in rows if int(row["region"]) <= bright] for rows in analyze(labels, counts, settings))

    found = [(int(row["region"]), int(row["first_frame"])) for row in rises]
    assert found == [(1, first)], (seed, kinds, first, found)
    for part in [range(frames // 10), range(frames - frames // 10, frames)]:
        resting = [float(row["change"]) for row in traces if int(row["frame"]) in set(part) - set(brief)]
        assert abs(sum(resting) / len(resting)) < 0.02, (seed, kinds, sum(resting) / len(resting))


if __name__ == "__main__":
    for seed in range(int(sys.argv[1]) if len(sys.argv) > 1 else 40):
        check(seed)
