#!/usr/bin/env python3
"""Compares the built program, on its real vector instructions, with a plain version in Python.

Every pixel is a region of its own, so traces.csv shows each pixel's verdict and ratio.
"""
import collections
import csv
import json
import math
import os
import random
import subprocess

from formats import read_png, write_tiff

WIDTH, HEIGHT, FRAMES = 107, 40, 6  # The width leaves a part of a vector at the end of each row.
AREA = WIDTH * HEIGHT
TOLERANCE = 1e-6
INTO_SIGNAL, INTO_REFERENCE = 77 / 256, 45 / 256
SATURATION, MIN_REFERENCE, GAIN, READ_NOISE = 60000, 20, 0.5, 3
HIDDEN = {"too_dim": (0, 0, 0), "saturated": (255, 255, 255), "uncalibrated": (96, 96, 96)}
COLORS = ["signal", "reference"]


def pages(count, pixel):
    return [[pixel() for _ in range(AREA)] for _ in range(count)]


def any_count():
    return random.choice([random.randrange(65536), random.randrange(400), SATURATION - 1])


random.seed(1)
frames = {color: pages(FRAMES, any_count) for color in COLORS}
darks = {color: pages(4, lambda: random.randrange(90, 130)) for color in COLORS}
flats = {color: pages(1, lambda: random.randrange(9) / 8)[0] for color in COLORS}
mean_flats = {color: sum(flats[color]) / AREA for color in COLORS}


def plain(frame, at):
    """Returns a pixel's verdict, ratio and uncertainty."""
    counts = [frames[color][frame][at] for color in COLORS]
    offsets = [sum(dark[at] for dark in darks[color]) / 4 for color in COLORS]
    lighting = [flats[color][at] / mean_flats[color] for color in COLORS]
    green, red = counts[0] - offsets[0], counts[1] - offsets[1]
    determinant = 1 - INTO_SIGNAL * INTO_REFERENCE
    signal = (green - INTO_SIGNAL * red) / determinant
    reference = (red - INTO_REFERENCE * green) / determinant
    if max(counts) >= SATURATION:
        return "saturated", None, None
    if min(lighting) < 0.05:
        return "uncalibrated", None, None
    if min(red, reference) < MIN_REFERENCE:
        return "too_dim", None, None

    correction = lighting[1] * math.exp(-0.01 * frame) / (lighting[0] * math.exp(-0.04 * frame))
    noise = [math.sqrt(max(light, 0) / GAIN + READ_NOISE**2) for light in (green, red)]
    by_green = (reference + INTO_REFERENCE * signal) / (determinant * reference**2)
    by_red = (INTO_SIGNAL * reference + signal) / (determinant * reference**2)
    uncertainty = math.hypot(by_green * noise[0], by_red * noise[1])
    return "used", signal / reference * correction, uncertainty * correction


os.mkdir("fish")
write_tiff("fish/regions.tif", WIDTH, [range(1, AREA + 1)])
for color in COLORS:
    write_tiff(f"fish/{color}.tif", WIDTH, frames[color])
    write_tiff(f"fish/{color}_dark.tif", WIDTH, darks[color], "B")
    write_tiff(f"fish/{color}_flat.tif", WIDTH, [flats[color]], "f")

camera = {"saturation": SATURATION, "electrons_per_count": GAIN, "read_noise": READ_NOISE}
settings = {
    "frame_seconds": 1,
    "min_reference": MIN_REFERENCE,
    "signal": camera | {"leakage": INTO_SIGNAL},
    "reference": camera | {"leakage": INTO_REFERENCE},
    "flats_are_raw": False,
    "fading": {"signal_per_second": 0.04, "reference_per_second": 0.01},
}
with open("fish/settings.json", "w") as file:
    json.dump(settings, file)

subprocess.run([os.environ["PROGRAM"], "analyze", "fish", "out"], check=True, capture_output=True)

pictures = [read_png(f"out/frames/{frame:06}.png") for frame in range(FRAMES)]
seen = collections.Counter()
with open("out/traces.csv") as file:
    for row in csv.DictReader(file):
        frame, at = int(row["frame"]), int(row["region"]) - 1
        verdict, ratio, uncertainty = plain(frame, at)
        seen[verdict] += 1
        for kind in ["used", *HIDDEN]:
            assert int(row[f"pixels_{kind}"]) == (kind == verdict), (row, verdict)
        if verdict == "used":
            assert math.isclose(float(row["ratio"]), ratio, rel_tol=TOLERANCE), (row, ratio)
            assert math.isclose(float(row["uncertainty"]), uncertainty, rel_tol=1e-5), row
            assert pictures[frame][at] not in HIDDEN.values(), row
        else:
            assert row["ratio"] == row["uncertainty"] == "", row
            assert pictures[frame][at] == HIDDEN[verdict], row

assert sum(seen.values()) == FRAMES * AREA and len(seen) == 4 and min(seen.values()) > 1000, seen

# Frames in which saturation couldn't be seen are refused.
for code, message in [("B", "its counts stop at 255"), ("f", "have to be 8-bit or 16-bit")]:
    write_tiff("fish/signal.tif", WIDTH, pages(FRAMES, lambda: 255), code)
    run = subprocess.run([os.environ["PROGRAM"], "analyze", "fish", "no"], capture_output=True)
    assert run.returncode == 1 and message in run.stderr.decode() and not os.path.exists("no"), run
