#!/usr/bin/env python3
"""Puts dark or skipped frames before drawn recordings, and expects the same results but for numbers and times.

Their own pictures have to be those of a recording with no fading. An argument sets the number of recordings.
"""
import collections
import pathlib
import random
import sys

from activity import draw_skipped
from camera import OFFSET
from filming import BRIGHTNESS, Film, analyze

NO_FADING = {"signal_per_second": 0, "reference_per_second": 0}
seen = collections.Counter()


def draw_recording():
    """Returns its counts, settings, skipped frames and frames at rest. Some regions are too dim at first."""
    stretch = random.choice([8, 30, 100, 250])
    frames = random.choice([stretch, stretch * 3 // 2])
    onsets = random.choice([[], [random.randrange(frames)], range(5, frames, 12)])
    levels = [1.4 if any(onset <= frame < onset + 3 for onset in onsets) else 1 for frame in range(frames)]
    film = Film([levels, levels, [1] * frames], stretch, random.choice([0, 0.005]))
    for region in random.sample(range(3), random.randint(0, 2)):
        for page in film.counts["reference"][: random.randint(1, stretch // 4)]:
            page[region] = OFFSET

    settings = film.settings | {"colors": {"low": 0, "high": 2}}
    skipped = draw_skipped(frames, stretch) - {0} if stretch >= 10 and random.random() < 0.5 else set()
    return film.counts, settings, skipped, stretch


def draw_opening():
    """Returns the counts and skipped frames of an opening. Each frame is dark, saturated, or lit and skipped."""
    kinds = random.choice([["dark"], ["skipped"], ["dark", "saturated", "skipped"]])
    opening = random.choices(kinds, k=random.choice([1, 7, 30, 300]))

    def count(kind):
        return {"dark": OFFSET + random.randint(-9, 9), "saturated": 65535, "skipped": random.randrange(BRIGHTNESS)}[kind]

    counts = {color: [[count(kind) for _ in range(3)] for kind in opening] for color in ["signal", "reference"]}
    return counts, {frame for frame, kind in enumerate(opening) if kind == "skipped" or random.random() < 0.2}


def run(counts, settings, skipped, rest_frames, start):
    """Returns the results from frame `start` on, numbered from there, and the pictures before it."""
    settings = settings | {"skip_frames": [{"first": frame, "last": frame} for frame in skipped]}
    traces, rises = analyze([1, 2, 3], counts, settings | {"rise": {"rest_frames": rest_frames}})
    for row in traces + rises:
        row.update({name: float(cell) - start for name, cell in row.items() if name.endswith(("frame", "seconds"))})
    pictures = [path.read_bytes() for path in sorted(pathlib.Path("out/frames").iterdir())]
    results = {
        "summary": [line for line in pathlib.Path("out/summary.txt").read_text().splitlines() if "fading" in line],
        "rises": rises,
        "traces": [row for row in traces if row["frame"] >= 0],
        "pictures": pictures[start:],
    }
    return results, pictures[:start]


def check(seed):
    random.seed(seed)
    counts, settings, skipped, rest_frames = draw_recording()
    opening, skipped_in_opening = draw_opening()
    start = len(opening["signal"])
    late_counts = {color: opening[color] + counts[color] for color in counts}
    late_skipped = skipped_in_opening | {start + frame for frame in skipped}

    cut, _ = run(counts, settings, skipped, rest_frames, 0)
    late, first_pictures = run(late_counts, settings, late_skipped, start + rest_frames, start)
    _, uncorrected = run(late_counts, settings | {"fading": NO_FADING}, late_skipped, start + rest_frames, start)
    assert late == cut, (seed, [name for name in cut if late[name] != cut[name]], late["summary"], cut["summary"])
    assert first_pictures == uncorrected, seed
    seen["fitted" if "fitted:" in cut["summary"][0] else "unknown"] += 1
    seen["rises"] += len(cut["rises"]) > 0


for seed in range(int(sys.argv[1]) if len(sys.argv) > 1 else 60):
    check(seed)
assert len(seen) == 3 and min(seen.values()) >= 5, seen
