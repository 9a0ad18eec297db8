#!/usr/bin/env python3
"""Draws recordings with every shape of fading that's followed, and expects their true activity back.

An argument sets the number of recordings of each kind.
"""
import csv
import json
import math
import os
import random
import shutil
import subprocess
import sys

from formats import write_tiff

OFFSET, BRIGHTNESS = 100, 15000


def fading(stretch, has_quick_part):
    """Draws a marker's brightness by frame, leaning toward the ends of each range."""
    share = random.choice([1 / 3, random.uniform(0, 1 / 3)]) if has_quick_part else 0
    quick = stretch / random.choice([5, 50, 5 * 10 ** random.random()])
    slow = stretch * random.uniform(1, 10)
    return lambda frame: share * math.exp(-frame / quick) + (1 - share) * math.exp(-frame / slow)


def analyze(frames, stretch, noise, activity):
    """Films a pixel for each region's activity, and returns the rows of the traces and the rises.

    `noise` is that of a ratio before any fading, as a fraction of it.
    """
    quick_parts = random.choice([(True, False), (False, True), (True, True), (False, False)])
    signal, reference = (fading(stretch, has_quick_part) for has_quick_part in quick_parts)
    gain = 2 / (BRIGHTNESS * noise**2) if noise else 10

    def count(level):
        light = BRIGHTNESS * level
        return round(OFFSET + random.gauss(light, math.sqrt(light / gain + 1) if noise else 0))

    for folder in ["fish", "out"]:
        shutil.rmtree(folder, ignore_errors=True)
    os.mkdir("fish")
    width = len(activity)
    stacks = {
        "regions": [range(1, width + 1)],
        "signal": [[count(signal(at) * levels[at]) for levels in activity] for at in range(frames)],
        "reference": [[count(reference(at)) for _ in activity] for at in range(frames)],
    }
    for color in ["signal", "reference"]:
        stacks |= {f"{color}_dark": [[OFFSET] * width], f"{color}_flat": [[BRIGHTNESS] * width]}
    for name, pages in stacks.items():
        write_tiff(f"fish/{name}.tif", width, pages)

    camera = {"saturation": 65535, "electrons_per_count": gain, "read_noise": 1}
    settings = {"frame_seconds": 1, "min_reference": 60, "signal": camera, "reference": camera}
    with open("fish/settings.json", "w") as file:
        json.dump(settings | ({"rise": {"rest_frames": stretch}} if stretch < frames else {}), file)

    subprocess.run([os.environ["PROGRAM"], "analyze", "fish", "out"], check=True, capture_output=True)
    with open("out/traces.csv") as traces, open("out/rises.csv") as rises:
        tables = list(csv.DictReader(traces)), list(csv.DictReader(rises))

    # A rise lasts while it's over 2.5% high, so camera noise alone can add a frame to its end. That
    # frame is taken off again if its counts, corrected by the true fading, are close to that high.
    for rise in tables[1]:
        x, last = int(rise["region"]) - 1, int(rise["last_frame"])
        ratio = (stacks["signal"][last][x] - OFFSET) / (stacks["reference"][last][x] - OFFSET)
        if activity[x][last] == 1 and ratio * reference(last) / signal(last) > 1.02:
            rise["last_frame"] = last - 1
    return tables


def check(seed, is_noisy):
    """Has none, one or all of the regions rise briefly, often while the quick part is being lost."""
    random.seed(seed)
    stretch = random.choice([50, 120, 200, 700])
    frames = random.choice([stretch, stretch * 4 // 3 if is_noisy else stretch * 2])
    noise = random.choice([0.002, 0.005, 0.01]) if is_noisy else 0
    regions = range(1, 1 + random.choice([1, 2, 3, 8]))
    active = random.choice([[], [1], regions])
    first = random.randrange(random.choice([stretch // 10, frames - 5]))
    brief = range(first, first + random.randint(3, 5))
    height = random.uniform(1.2, 2)
    activity = [
        [height if region in active and frame in brief else 1 for frame in range(frames)]
        for region in regions
    ]

    # One more region may change slowly all the while. It's only there to mislead the fit.
    if len(regions) > 2 and random.random() < 0.5:
        change, lasting = random.uniform(-0.3, 0.5), stretch / random.uniform(1, 30)
        activity.append([1 + change * math.exp(-frame / lasting) for frame in range(frames)])

    tables = analyze(frames, stretch, noise, activity)
    traces, rises = ([row for row in rows if int(row["region"]) in regions] for rows in tables)
    found = [(int(row["region"]), int(row["first_frame"]), int(row["last_frame"])) for row in rises]
    assert found == [(region, brief[0], brief[-1]) for region in active], (seed, noise, brief, found)
    for row in traces:
        if not is_noisy and int(row["region"]) not in active:
            assert abs(float(row["change"])) < 0.01, (seed, row)


if __name__ == "__main__":
    for seed in range(int(sys.argv[1]) if len(sys.argv) > 1 else 60):
        check(seed, is_noisy=False)
        check(seed, is_noisy=True)
