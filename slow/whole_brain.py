#!/usr/bin/env python3
"""Times $PROGRAM on two whole-brain recordings, and checks that it finds each response and no other.

Each is analyzed with no stimuli listed, and then with eight, whose trials each cover nearly every frame.
Then it's analyzed with three twitches skipped.

Run it in an empty folder with 16 GB free. It takes some minutes to film the recordings, which it
leaves there for the next run.
"""
import array
import csv
import json
import math
import os
import random
import shutil
import struct
import subprocess
import time
from concurrent.futures import ProcessPoolExecutor

RECORDINGS = {"wide": (2048, 1024, 900, 10_000), "long": (512, 512, 6000, 1300)}
COLORS = ["signal", "reference"]
OFFSET, TISSUE, CELL, FLAT, LEAKAGE, GAIN = 100, 500, 1500, 20_000, 0.05, 2
FIRST_STIMULUS, PERIOD = 30, 60
TWITCHES = [{"first": first, "last": first + 3} for first in [110, 410, 890]]


def write_stack(path, width, height, count, page):
    """Writes the pages one after another, as ImageJ does. `page` returns the bytes of one."""
    description = f"ImageJ=1.54\nimages={count}\n".encode()
    tags = {256: width, 257: height, 258: 16, 262: 1, 273: 256, 279: 2 * width * height}
    entries = [struct.pack("<HHII", tag, 4, 1, value) for tag, value in tags.items()]
    entries.insert(4, struct.pack("<HHII", 270, 2, len(description), 128))
    header = b"II" + struct.pack("<HIH", 42, 8, len(entries)) + b"".join(entries)
    with open(path, "wb") as file:
        file.write(header.ljust(128, b"\0") + description.ljust(128, b"\0"))
        for at in range(count):
            file.write(page(at))


def draw_brain(width, height, cells):
    """Returns each pixel's label and brightness. An ellipse fills two thirds of the frame."""

    def is_lit(x, y):
        return (2 * x / width - 1) ** 2 + (2 * y / height - 1) ** 2 < 8 / (3 * math.pi)

    labels = [0] * (width * height)
    light = [TISSUE * is_lit(x, y) for y in range(height) for x in range(width)]
    places = [y * width + x for y in range(6, height - 6, 11) for x in range(6, width - 6, 11) if is_lit(x, y)]
    disk = [y * width + x for y in range(-5, 6) for x in range(-5, 6) if x * x + y * y <= 25]
    for label, center in enumerate(random.Random(1).sample(places, cells), 1):
        for step in disk:
            labels[center + step], light[center + step] = label, CELL
    return labels, light


def film(name, color):
    """An image is one long integer with 32 bits a pixel, of which the top 16 are whole counts."""
    width, height, frames, cells = RECORDINGS[name]
    area = width * height
    labels, light = draw_brain(width, height, cells)
    rng = random.Random(color)

    def image(pixels):
        return int.from_bytes(array.array("I", pixels), "little")

    ones = image([1] * area)
    noises = {}
    for level in [0, TISSUE, CELL, FLAT]:
        sigma = math.sqrt(level / GAIN + 4)
        pool = array.array("I", (round(rng.gauss(1000, sigma) * 65536) for _ in range(2 * area)))
        noises[level] = memoryview(pool)

    def noise(level):
        start = rng.randrange(area)
        return int.from_bytes(noises[level][start : start + area], "little")

    def expose(noisy):
        counts = (noisy - ones * ((1000 - OFFSET) << 16)).to_bytes(4 * area, "little")
        return array.array("H", counts)[1::2]

    masks = {level: image(0xFFFFFFFF * (pixel == level) for pixel in light) for level in [0, TISSUE, CELL]}
    resting = image(light)
    responding = image(CELL * (label % 3 > 0) for label in labels)

    def frame(at):
        response = 0.6 * math.exp(-((at - FIRST_STIMULUS) % PERIOD) / 4) * (at >= FIRST_STIMULUS)
        signal = 0.7 * math.exp(-0.1 * at / frames) * (1 if color == "signal" else LEAKAGE)
        reference = math.exp(-0.3 * at / frames) * (LEAKAGE if color == "signal" else 1)
        glow = resting * round((signal + reference) * 65536) + responding * round(signal * response * 65536)
        return expose(glow + sum(noise(level) & mask for level, mask in masks.items()))

    write_stack(f"{name}/{color}_dark.tif", width, height, 50, lambda _: expose(noise(0)))
    write_stack(f"{name}/{color}_flat.tif", width, height, 20, lambda _: expose(noise(FLAT) + ones * (FLAT << 16)))
    write_stack(f"{name}/{color}.tif", width, height, frames, frame)
    if color == "signal":
        write_stack(f"{name}/regions.tif", width, height, 1, lambda _: array.array("H", labels))


def analyze(name, stimulus_count, skips):
    """The first stimulus is the true one, and each of the others is listed a frame later than the last."""
    _, _, frames, cells = RECORDINGS[name]
    onsets = range(FIRST_STIMULUS, frames, PERIOD)
    stimuli = [
        {"name": f"late-{late}", "seconds": [(onset + late) / 5 for onset in onsets], "before_frames": 30, "after_frames": 30}
        for late in range(stimulus_count)
    ]
    camera = {"saturation": 65535, "electrons_per_count": GAIN, "leakage": LEAKAGE}
    settings = {"frame_seconds": 0.2, "min_reference": 50, "signal": camera, "reference": camera}
    with open(f"{name}/settings.json", "w") as file:
        json.dump(settings | {"stimuli": stimuli, "skip_frames": skips}, file)

    shutil.rmtree("out", ignore_errors=True)
    os.sync()
    start = time.monotonic()
    command = [os.environ["PROGRAM"], "analyze", name, "out"]
    program = subprocess.Popen(command, stdout=subprocess.DEVNULL, stderr=subprocess.DEVNULL)
    _, status, usage = os.wait4(program.pid, 0)
    print(f"{name}, {stimulus_count} stimuli, {len(skips)} twitches: {time.monotonic() - start:.2f} s, {usage.ru_maxrss // 1024} MB")
    assert status == 0

    with open("out/rises.csv") as file:
        found = [(int(row["region"]), int(row["first_frame"])) for row in csv.DictReader(file)]
    assert found == [(cell, onset) for cell in range(1, cells + 1) if cell % 3 for onset in onsets]
    if stimuli:
        with open("out/responses.csv") as file:
            verdicts = [row["verdict"] for row in csv.DictReader(file) if row["stimulus"] == "late-0"]
        assert verdicts == ["up" if cell % 3 else "unchanged" for cell in range(1, cells + 1)]


if __name__ == "__main__":
    missing = [name for name in RECORDINGS if not os.path.exists(name)]
    for name in missing:
        os.mkdir(name)
    with ProcessPoolExecutor() as pool:
        for job in [pool.submit(film, name, color) for name in missing for color in COLORS]:
            job.result()
    for name in RECORDINGS:
        for stimulus_count, skips in [(0, []), (8, []), (0, TWITCHES), (8, TWITCHES)]:
            for _ in range(3):
                analyze(name, stimulus_count, skips)
