#!/usr/bin/env python3
"""Times the built program on a full 2048 x 2048 sensor, lit all over and tiled with 1,024 regions.

It has eight stimuli, each with a trial in every pair of frames.

An argument sets the number of frames, which has to be even.
"""
import csv
import json
import os
import random
import subprocess
import sys
import time

from camera import Camera
from formats import read_png, write_tiff

SIDE, TILE = 2048, 64
FRAMES = int(sys.argv[1]) if len(sys.argv) > 1 else 12


def noisy(level):
    return [level + byte for byte in random.randbytes(SIDE * SIDE)]


random.seed(1)
os.mkdir("fish")
labels = [1 + y // TILE * (SIDE // TILE) + x // TILE for y in range(SIDE) for x in range(SIDE)]
write_tiff("fish/regions.tif", SIDE, [labels])
for color, level in [("signal", 600), ("reference", 1100)]:
    write_tiff(f"fish/{color}.tif", SIDE, [noisy(level), noisy(level)], repeats=FRAMES // 2)
    write_tiff(f"fish/{color}_dark.tif", SIDE, [[100] * SIDE**2], repeats=2)
    write_tiff(f"fish/{color}_flat.tif", SIDE, [[3000] * SIDE**2])

stimuli = [{"name": name, "seconds": list(range(1, FRAMES, 2)), "before_frames": 1, "after_frames": 1} for name in "abcdefgh"]
with open("fish/settings.json", "w") as file:
    json.dump(Camera(read_noise=None).settings(min_reference=50) | {"frame_seconds": 1, "stimuli": stimuli}, file)

start = time.monotonic()
subprocess.run([os.environ["PROGRAM"], "analyze", "fish", "out"], check=True)
print(f"{FRAMES} frames took {time.monotonic() - start:.1f} s")

assert len(read_png(f"out/frames/{FRAMES - 1:06}.png")) == SIDE**2
with open("out/traces.csv") as file:
    rows = list(csv.DictReader(file))
assert len(rows) == FRAMES * (SIDE // TILE) ** 2
for row in rows:
    assert int(row["pixels_used"]) == TILE**2, row
    assert abs(float(row["ratio"]) - 627.5 / 1127.5) < 0.01, row

assert len(read_png("out/maps/h.png")) == SIDE**2
with open("out/responses.csv") as file:
    rows = list(csv.DictReader(file))
assert len(rows) == len(stimuli) * (SIDE // TILE) ** 2
for row in rows:
    assert (int(row["trials"]), int(row["fewest_pixels"])) == (FRAMES // 2, TILE**2), row
    assert abs(float(row["response"])) < 0.02, row
