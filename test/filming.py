"""Films made-up activity through fading markers and a noisy camera, and analyzes the recording."""
import csv
import json
import math
import os
import random
import shutil
import subprocess

from camera import OFFSET, Camera
from formats import write_tiff

BRIGHTNESS = 15000


def fading(stretch, has_quick_part):
    """Draws a marker's brightness by frame, leaning toward the ends of each range."""
    share = random.choice([1 / 3, random.uniform(0, 1 / 3)]) if has_quick_part else 0
    quick = stretch / random.choice([5, 50, 5 * 10 ** random.random()])
    slow = stretch * random.uniform(1, 10)
    return lambda frame: share * math.exp(-frame / quick) + (1 - share) * math.exp(-frame / slow)


class Film:
    """A pixel for each region's activity. `noise` is that of a ratio before any fading, as a fraction of it."""

    def __init__(self, activity, stretch, noise):
        quick_parts = random.choice([(True, False), (False, True), (True, True), (False, False)])
        self.signal, self.reference = (fading(stretch, has_quick_part) for has_quick_part in quick_parts)
        camera = Camera(gain=2 / (BRIGHTNESS * noise**2) if noise else 10)
        self.settings = camera.settings(min_reference=60)

        def count(level):
            return camera.count(BRIGHTNESS * level, is_noisy=noise > 0)

        frames = range(len(activity[0]))
        self.counts = {
            "signal": [[count(self.signal(at) * levels[at]) for levels in activity] for at in frames],
            "reference": [[count(self.reference(at)) for _ in activity] for at in frames],
        }

    def true_ratio(self, region, frame):
        """The ratio of a region's counts, corrected by the true fading."""
        signal, reference = (pages[frame][region - 1] - OFFSET for pages in self.counts.values())
        return signal / reference * self.reference(frame) / self.signal(frame)

    def analyze(self, frames, stretch, skipped=()):
        """Runs the program on the first frames."""
        settings = self.settings
        if skipped:
            settings = settings | {"skip_frames": [{"first": frame, "last": frame} for frame in skipped]}
        return analyze(
            range(1, len(self.counts["signal"][0]) + 1),
            {color: pages[:frames] for color, pages in self.counts.items()},
            settings | ({"rise": {"rest_frames": stretch}} if stretch < frames else {}),
        )


def analyze(labels, counts, settings, flats=None):
    """Runs the program on one row of pixels, and returns the rows of the traces and the rises.

    It's evenly lit, unless `flats` has a format and pixels for each color.
    """
    for folder in ["fish", "out"]:
        shutil.rmtree(folder, ignore_errors=True)
    os.mkdir("fish")
    width = len(labels)
    write_tiff("fish/regions.tif", width, [labels])
    for color, pages in counts.items():
        code, flat = flats[color] if flats else ("H", [BRIGHTNESS] * width)
        write_tiff(f"fish/{color}.tif", width, pages)
        write_tiff(f"fish/{color}_dark.tif", width, [[OFFSET] * width])
        write_tiff(f"fish/{color}_flat.tif", width, [flat], code)

    with open("fish/settings.json", "w") as file:
        json.dump({"frame_seconds": 1} | settings, file)

    subprocess.run([os.environ["PROGRAM"], "analyze", "fish", "out"], check=True, capture_output=True)
    with open("out/traces.csv") as traces, open("out/rises.csv") as rises:
        return list(csv.DictReader(traces)), list(csv.DictReader(rises))
