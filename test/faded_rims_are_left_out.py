#!/usr/bin/env python3
"""Draws soft-edged cells whose rims fade out of use, and expects just their true activity back.

The reference marker is mostly in the nucleus, so a rim has a higher ratio than the rest of its
cell. An argument sets the number of recordings.
"""
import math
import random
import statistics
import sys

from camera import Camera
from filming import analyze

CAMERA = Camera(gain=2, read_noise=2)
CELLS, RESPONSE, RESPONSE_FRAMES = 12, 1.2, 5


def draw_cell():
    """Returns the signal and reference of each pixel, before any fading."""
    signal, reference = random.uniform(500, 1500), random.uniform(400, 1000)
    body, nucleus = random.uniform(3, 6), random.uniform(1.3, 2.2)
    center = random.random(), random.random()
    distances = [math.dist((x, y), center) for x in range(-4, 6) for y in range(-4, 6)]
    return [
        (signal * math.exp(-((distance / body) ** 2) / 2), reference * math.exp(-((distance / nucleus) ** 2) / 2))
        for distance in distances
        if distance <= 4.5
    ]


def check(seed):
    random.seed(seed)
    frames = random.choice([100, 200])
    rates = {"signal": random.uniform(0, 0.3) / frames, "reference": random.uniform(0.3, 0.8) / frames}
    cells = {label: draw_cell() for label in range(1, CELLS + 1)}
    onsets = {label: random.randrange(frames - RESPONSE_FRAMES) for label in cells if label % 3}

    def is_active(label, frame):
        return label in onsets and 0 <= frame - onsets[label] < RESPONSE_FRAMES

    pixels = [(label, *pixel) for label, cell in cells.items() for pixel in cell]
    counts = {"signal": [], "reference": []}
    for frame in range(frames):
        left = {color: math.exp(-rate * frame) for color, rate in rates.items()}
        levels = {label: left["signal"] * (RESPONSE if is_active(label, frame) else 1) for label in cells}
        counts["signal"].append([CAMERA.count(signal * levels[label]) for label, signal, _ in pixels])
        counts["reference"].append([CAMERA.count(reference * left["reference"]) for _, _, reference in pixels])

    settings = CAMERA.settings(min_reference=60)
    given = {"fading": {f"{color}_per_second": rate for color, rate in rates.items()}}
    for fading in [given, {}]:
        traces, rises = analyze([label for label, _, _ in pixels], counts, settings | fading)
        found = [(int(row["region"]), int(row["first_frame"])) for row in rises]
        assert found == list(onsets.items()), (seed, fading, found, onsets)
        for label in cells:
            resting = [
                float(row["ratio"])
                for row in traces
                if int(row["region"]) == label and not is_active(label, int(row["frame"]))
            ]
            drift = statistics.mean(resting[-frames // 5 :]) / statistics.mean(resting[: frames // 5]) - 1
            assert abs(drift) < 0.04, (seed, fading, label, drift)


if __name__ == "__main__":
    for seed in range(int(sys.argv[1]) if len(sys.argv) > 1 else 30):
        check(seed)
