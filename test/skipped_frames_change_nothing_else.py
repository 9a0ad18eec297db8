#!/usr/bin/env python3
"""Skips frames of drawn recordings, whose pixels rise, flicker, saturate and fade out of use.

Filling the skipped frames with other counts mustn't change any result but their own pictures. With
no fading, cutting them out of the files is a plain version of skipping them, but for numbers and times.
"""
import collections
import math
import pathlib
import random

from activity import draw_skipped
from camera import Camera
from filming import analyze

SATURATION, MIN_REFERENCE, INTERVAL = 30000, 500, 0.25
LABELS = [region for region in range(9) for _ in range(3)]
CAMERA = Camera(SATURATION)
NO_FADING = {"signal_per_second": 0, "reference_per_second": 0}
seen = collections.Counter()


def film(frames):
    onsets = {label: random.sample(range(frames), 3) for label in LABELS}
    pixels = [(label, random.choice([8000, 8000, 8000, 700, 600]), random.choice([0, 0, 0.2])) for label in LABELS]

    def count(light, risk):
        return SATURATION if random.random() < risk else CAMERA.count(light)

    def level(label, frame):
        return 1.5 if any(onset <= frame < onset + 6 for onset in onsets[label]) else 1

    return {
        "signal": [[count(glow * level(label, at), risk) for label, glow, risk in pixels] for at in range(frames)],
        "reference": [[count(glow * math.exp(-0.3 * at / frames), 0) for _, glow, _ in pixels] for at in range(frames)],
    }


def run(counts, settings):
    """Returns the rows of the traces and the rises, and every file's bytes."""
    common = CAMERA.settings(MIN_REFERENCE) | {"frame_seconds": INTERVAL}
    tables = analyze(LABELS, counts, common | settings)
    return *tables, {str(path): path.read_bytes() for path in pathlib.Path("out").rglob("*.*")}


def picture(frame):
    return f"out/frames/{frame:06}.png"


def check_other_counts(counts, skipped, settings):
    """The rows also have to have their own frames' numbers and times."""
    frames = len(counts["signal"])
    seconds = [frame * INTERVAL for frame in random.sample(range(frames), 8)]
    settings = settings | {"stimuli": [{"name": "tap", "seconds": seconds, "before_frames": 2, "after_frames": 2}]}
    settings |= random.choice([{}, {}, {"fading": {"signal_per_second": 0, "reference_per_second": 0.3 / INTERVAL / frames}}])
    wild = random.choice([[0], [SATURATION], range(SATURATION + 1)])
    others = {
        color: [random.choices(wild, k=len(page)) if frame in skipped else page for frame, page in enumerate(pages)]
        for color, pages in counts.items()
    }

    traces, _, files = run(counts, settings)
    other_files = run(others, settings)[2]
    assert files.keys() == other_files.keys() >= {picture(frame) for frame in range(frames)}
    assert {name for name in files if files[name] != other_files[name]} == {picture(frame) for frame in skipped}

    places = [(region, frame, frame * INTERVAL) for region in range(1, 9) for frame in range(frames) if frame not in skipped]
    assert [(int(row["region"]), int(row["frame"]), float(row["seconds"])) for row in traces] == places
    seen.update(word for word in [b"fitted:", b"given:", b"no usable", b"skipped frames"] if word in files["out/summary.txt"])


def check_cutting_out(counts, skipped, settings, rest_frames):
    kept = [frame for frame in range(len(counts["signal"])) if frame not in skipped]
    traces, rises, files = run(counts, settings | {"fading": NO_FADING})
    cut_traces, cut_rises, cut_files = run(
        {color: [pages[frame] for frame in kept] for color, pages in counts.items()},
        {"fading": NO_FADING, "rise": {"rest_frames": sum(frame < rest_frames for frame in kept)}},
    )

    def seconds(cell):
        return f"{kept[round(float(cell) / INTERVAL)] * INTERVAL:g}"

    for row in cut_traces:
        row.update(frame=str(kept[int(row["frame"])]), seconds=seconds(row["seconds"]))
    for row in cut_rises:
        first, last = kept[int(row["first_frame"])], kept[int(row["last_frame"])]
        within = sum(first < frame < last for frame in skipped)
        row.update(first_frame=str(first), last_frame=str(last), unmeasured_frames=str(int(row["unmeasured_frames"]) + within))
        row.update({name: seconds(row[name]) for name in ["start_seconds", "peak_seconds", "end_seconds"]})
        seen["a rise across skipped frames"] += within > 0

    assert (traces, rises) == (cut_traces, cut_rises)
    assert all(files[picture(frame)] == cut_files[picture(at)] for at, frame in enumerate(kept))
    gaps, cut_gaps = ([line for line in run["out/summary.txt"].splitlines() if b"no usable" in line] for run in [files, cut_files])
    assert gaps == cut_gaps
    seen["faded"] += any(row["pixels_faded"] != "0" for row in traces)


for seed in range(40):
    random.seed(seed)
    frames = random.choice([30, 70, 230])
    rest_frames = random.choice([frames, frames * 3 // 4])
    counts, skipped = film(frames), draw_skipped(frames, frames)
    settings = {"skip_frames": [{"first": frame, "last": frame} for frame in skipped], "rise": {"rest_frames": rest_frames}}
    check_other_counts(counts, skipped, settings)
    check_cutting_out(counts, skipped, settings, rest_frames)
assert len(seen) == 6 and min(seen.values()) >= 5, seen
