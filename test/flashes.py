#!/usr/bin/env python3
"""Films ten flashes with camera noise, and checks that averaging finds the cells that rises miss.

It also counts how many busy cells pass by chance, which README.md puts at about one in a hundred.
"""
import collections
import csv
import math
import random

from camera import Camera
from filming import analyze

CAMERA = Camera()
FRAMES, ONSETS = 320, range(10, 310, 30)
KINDS = ["noisy"] * 40 + ["busy"] * 40 + ["unmoved"] * 2000 + ["silent"] * 100


def activity(kind):
    """Noisy and busy cells answer each flash. Unmoved ones are just as busy, but ignore it."""
    level, drift = 0, 0
    for frame in range(FRAMES):
        level = level * math.exp(-1 / 8) + 0.5 * (frame in ONSETS and kind in ["noisy", "busy"])
        drift = 0.5 * drift + random.gauss(0, 0.17 * (kind in ["busy", "unmoved"]))
        yield max(1 + level + drift, 0)


random.seed(1)
glows = [60 if kind == "noisy" else 3000 for kind in KINDS]
levels = zip(*(activity(kind) for kind in KINDS))
counts = {
    "signal": [[CAMERA.count(glow * level) for glow, level in zip(glows, frame)] for frame in levels],
    "reference": [[CAMERA.count(2 * glow * math.exp(-frame / 1000)) for glow in glows] for frame in range(FRAMES)],
}
settings = CAMERA.settings(min_reference=20) | {
    "stimuli": [{"name": "flash", "seconds": list(ONSETS), "before_frames": 5, "after_frames": 10}],
}
_, rises = analyze(range(1, len(KINDS) + 1), counts, settings)
with open("out/responses.csv") as file:
    found = collections.Counter((kind, row["verdict"]) for kind, row in zip(KINDS, csv.DictReader(file), strict=True))

assert max(collections.Counter(rise["region"] for rise in rises).values(), default=0) < len(ONSETS) / 2
assert found["noisy", "up"] + found["busy", "up"] >= 76, found
assert 10 <= found["unmoved", "up"] + found["unmoved", "down"] <= 32, found
assert found["silent", "unchanged"] == 100, found
