#!/usr/bin/env python3
"""Compares the built program, on its real vector instructions, with a plain version in Python.

Every pixel is a region of its own, so none is left out as faded, and traces.csv shows each pixel's
verdict and ratio. A frame has six bands, which take two reads, and no two bands have the same
calibration.
"""
import collections
import itertools
import json
import math
import os
import random
import statistics
import subprocess

from camera import COLORS, Camera
from formats import read_indexed_png, write_tiff

WIDTH, HEIGHT, FRAMES = 107, 387, 18  # The width leaves a part of a vector at the end of each row.
AREA, STRIP = WIDTH * HEIGHT, 64
TOLERANCE = 1e-6
INTO_SIGNAL, INTO_REFERENCE = 77 / 256, 45 / 256
SATURATION, MIN_REFERENCE, GAIN, READ_NOISE = 60000, 20, 0.5, 3
HIDDEN = {"too_dim": (0, 0, 0), "saturated": (255, 255, 255), "uncalibrated": (96, 96, 96)}
RATES = {"signal": 0.04, "reference": 0.01}
LOW, HIGH = -0.5, 3.5


def pages(count, pixel):
    return [[pixel(page, at) for at in range(AREA)] for page in range(count)]


def any_count(color, frame, at):
    """The program has a way to color each kind of strip. The lit ones give it fading to fit."""
    kind, offset = strips[at // STRIP]
    if kind == "wild":
        return random.choice([random.randrange(65536), random.randrange(400), SATURATION - 1])
    if kind == "dark":
        return offset + random.randrange(60 if random.random() < 0.02 else MIN_REFERENCE)
    signal, reference = (glows[marker][at] * math.exp(-RATES[marker] * frame) for marker in COLORS)
    light = signal + INTO_SIGNAL * reference if color == "signal" else reference + INTO_REFERENCE * signal
    return round(offsets[color][at] + light)


def any_flat(_, at):
    return random.randrange(0 if strips[at // STRIP][0] == "wild" else 4, 9) / 8


random.seed(1)
strips = [(random.choice(["wild", "dark", "lit", "lit"]), random.randrange(200)) for _ in range(0, AREA, STRIP)]
darks = {color: pages(4, lambda _, at: strips[at // STRIP][1] + random.randrange(40)) for color in COLORS}
offsets = {color: [sum(counts) / 4 for counts in zip(*darks[color])] for color in COLORS}
glows = {color: [random.uniform(5000, 20000) for _ in range(AREA)] for color in COLORS}
frames = {color: pages(FRAMES, lambda frame, at: any_count(color, frame, at)) for color in COLORS}
flats = {color: pages(1, any_flat)[0] for color in COLORS}
mean_flats = {color: sum(flats[color]) / AREA for color in COLORS}


def plain(frame, at):
    """Returns a pixel's verdict, ratio and uncertainty, before fading is allowed for."""
    counts = [frames[color][frame][at] for color in COLORS]
    lighting = [flats[color][at] / mean_flats[color] for color in COLORS]
    green, red = counts[0] - offsets["signal"][at], counts[1] - offsets["reference"][at]
    determinant = 1 - INTO_SIGNAL * INTO_REFERENCE
    signal = (green - INTO_SIGNAL * red) / determinant
    reference = (red - INTO_REFERENCE * green) / determinant
    if max(counts) >= SATURATION:
        return "saturated", None, None
    if min(lighting) < 0.05:
        return "uncalibrated", None, None
    if min(red, reference) < MIN_REFERENCE:
        return "too_dim", None, None

    correction = lighting[1] / lighting[0]
    noise = [math.sqrt(max(light, 0) / GAIN + READ_NOISE**2) for light in (green, red)]
    by_green = (reference + INTO_REFERENCE * signal) / (determinant * reference**2)
    by_red = (INTO_SIGNAL * reference + signal) / (determinant * reference**2)
    uncertainty = math.hypot(by_green * noise[0], by_red * noise[1])
    return "used", signal / reference * correction, uncertainty * correction


def write_settings(more_settings):
    settings = Camera(SATURATION, GAIN, READ_NOISE).settings(MIN_REFERENCE, signal=INTO_SIGNAL, reference=INTO_REFERENCE)
    settings |= {"frame_seconds": 1, "flats_are_raw": False, "colors": {"low": LOW, "high": HIGH}}
    with open("fish/settings.json", "w") as file:
        json.dump(settings | more_settings, file)


def analyze(out, more_settings):
    """Returns each frame's rows of traces.csv. On one core, each group of frames is as large as it can be."""
    write_settings(more_settings)
    command = [os.environ["PROGRAM"], "analyze", "fish", out]
    subprocess.run(command, check=True, capture_output=True, env=os.environ | {"STET_CORES": "1"})
    with open(f"{out}/traces.csv") as file:
        header, *lines = file.read().splitlines()
    assert len(lines) == FRAMES * AREA
    Row = collections.namedtuple("Row", header)
    return ([Row(*line.split(",")) for line in lines[frame::FRAMES]] for frame in range(FRAMES))


def entry_for(ratio):
    """The palette starts with the hidden colors, and the others divide the scale evenly."""
    steps = 256 - len(HIDDEN)
    return len(HIDDEN) + min(max(math.floor((ratio - LOW) / (HIGH - LOW) * steps), 0), steps - 1)


def check_frame(out, frame, rows, unfading):
    palette, entries = read_indexed_png(f"{out}/frames/{frame:06}.png")
    for at, (row, entry, (verdict, ratio, uncertainty)) in enumerate(zip(rows, entries, truth[frame], strict=True)):
        assert (int(row.region), int(row.frame)) == (at + 1, frame), row
        counts = [row.pixels_used, row.pixels_saturated, row.pixels_too_dim, row.pixels_uncalibrated, row.pixels_faded]
        assert getattr(row, f"pixels_{verdict}") == "1" and counts.count("0") == 4, (row, verdict)
        if verdict == "used":
            ratio, uncertainty = ratio * unfading, uncertainty * unfading
            assert math.isclose(float(row.ratio), ratio, rel_tol=TOLERANCE), (row, ratio)
            assert math.isclose(float(row.uncertainty), uncertainty, rel_tol=1e-5), row
            assert palette[entry] not in HIDDEN.values(), row
            margin = TOLERANCE * (HIGH - LOW)
            assert entry_for(ratio - margin) <= entry <= entry_for(ratio + margin), (row, entry)
        else:
            assert row.ratio == row.uncertainty == "", row
            assert palette[entry] == HIDDEN[verdict], row


os.mkdir("fish")
write_tiff("fish/regions.tif", WIDTH, [range(1, AREA + 1)])
for color in COLORS:
    write_tiff(f"fish/{color}.tif", WIDTH, frames[color])
    write_tiff(f"fish/{color}_dark.tif", WIDTH, darks[color], "B")
    write_tiff(f"fish/{color}_flat.tif", WIDTH, [flats[color]], "f")

truth = pages(FRAMES, plain)
seen = collections.Counter(verdict for page in truth for verdict, _, _ in page)
assert len(seen) == 4 and min(seen.values()) > 1000, seen

# Fitted frames are measured first and drawn later, and the others are measured as they're drawn.
for out, more_settings in {
    "given": {"fading": {f"{color}_per_second": rate for color, rate in RATES.items()}},
    "fitted": {},
    "fitted_at_rest": {"rise": {"rest_frames": FRAMES - 4}},
}.items():
    for frame, rows in enumerate(analyze(out, more_settings)):
        unfading = math.exp((RATES["signal"] - RATES["reference"]) * frame)
        if out != "given" and frame > 0:
            # A fit is only near the truth, but one correction has to account for all of a frame's pixels.
            fitted = statistics.median(float(row.ratio) / ratio for row, (_, ratio, _) in zip(rows, truth[frame]) if ratio)
            assert math.isclose(fitted, unfading, rel_tol=1e-3), (out, frame, fitted, unfading)
            unfading = fitted
        check_frame(out, frame, rows, unfading)

# Frames in which saturation couldn't be seen are refused, in either color and by even one count.
for color, saturation in itertools.product(COLORS, [SATURATION, 256]):
    write_settings({color: Camera(saturation, GAIN, read_noise=None).color_settings()})
    os.rename(f"fish/{color}.tif", "kept.tif")
    for code, message in [("B", "its counts stop at 255"), ("f", "its pixels have to be 8-bit or 16-bit")]:
        write_tiff(f"fish/{color}.tif", WIDTH, [[255] * AREA], code, repeats=FRAMES)
        run = subprocess.run([os.environ["PROGRAM"], "analyze", "fish", "no"], capture_output=True)
        assert run.returncode == 1 and f"{color}.tif: {message}" in run.stderr.decode(), run
        assert not os.path.exists("no")
    os.rename("kept.tif", f"fish/{color}.tif")
