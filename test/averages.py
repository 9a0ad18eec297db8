#!/usr/bin/env python3
"""Compares every average and map with a plain version, on drawn recordings and stimuli.

The trials overlap, reach outside the recording and have gaps. The first recordings are large enough
to be mapped in several pieces. Listing the stimuli mustn't change any other result. The last
recordings have skipped frames.
"""
import collections
import csv
import filecmp
import json
import math
import os
import random
import shutil
import statistics
import subprocess

from camera import Camera
from formats import read_indexed_png, write_tiff

SATURATION, MIN_REFERENCE, FRAMES, REGIONS = 30000, 100, 30, 12
FAULTS = {"saturated": (255, 255, 255), "uncalibrated": (96, 96, 96), "too_dim": (0, 0, 0)}
RAMP = 256 - len(FAULTS)
NEAR = {"rel_tol": 1e-4, "abs_tol": 2e-6}
seen = collections.Counter()


def draw_stimulus(name, interval):
    """Returns its settings, and the before and after frames of each trial that fits."""
    onsets = random.sample(range(FRAMES + 2), random.randint(1, 9))
    before, after = random.randint(1, 4), random.randint(1, 5)
    micros = [max(onset * interval - random.choice([0, 1, interval - 1]), 0) for onset in onsets]
    settings = {"name": name, "seconds": [time / 1e6 for time in micros], "before_frames": before, "after_frames": after}
    trials = [(range(onset - before, onset), range(onset, onset + after)) for onset in onsets]
    fitting = [trial for trial in trials if trial[0][0] >= 0 and trial[1][-1] < FRAMES]
    return settings | random.choice([{}, {"map_limit": 0.1}, {"map_limit": 2}]), fitting


def film(width, height, raised):
    """Returns each pixel's fault or ratio in each frame, before fading is allowed for."""
    area = width * height
    labels = [random.randint(1, REGIONS) if random.random() < 24 / area else 0 for _ in range(area)]
    labels[-1] = 65535
    levels = [random.choice([-0.01, 0.5, 0.5, 1, 2]) for _ in range(area)]
    gains = [random.choice([-0.3, 0, 0.03, 0.3]) for _ in range(area)]
    risks = [random.choice([0, 0, 0.03, 0.3]) for _ in range(area)]
    dark = [random.randrange(200, 400) for _ in range(area)]
    flat = [0 if random.random() < 0.05 and at else random.randrange(4, 9) / 8 for at in range(area)]
    mean_flat = sum(flat) / area
    signal, reference, truth = [], [], []
    for frame in range(FRAMES):
        reds = [99 if random.random() < risk else 4000 - 30 * frame for risk in risks]
        greens = [
            SATURATION if random.random() < risk / 2 else round(4000 * level * (1 + gain * (frame in raised)) + 30 * random.random())
            for level, gain, risk in zip(levels, gains, risks)
        ]
        signal.append([offset + light for offset, light in zip(dark, greens)])
        reference.append([offset + light for offset, light in zip(dark, reds)])
        truth.append([
            "saturated" if green == SATURATION else "uncalibrated" if not lit else "too_dim" if red < MIN_REFERENCE else green / red * mean_flat / lit
            for green, red, lit in zip(greens, reds, flat)
        ])

    write_tiff("fish/regions.tif", width, [labels])
    for color, pages, lighting in [("signal", signal, flat), ("reference", reference, [1] * area)]:
        write_tiff(f"fish/{color}.tif", width, pages)
        write_tiff(f"fish/{color}_dark.tif", width, [dark])
        write_tiff(f"fish/{color}_flat.tif", width, [lighting], "f")
    return truth


def analyze(out, settings):
    with open("fish/settings.json", "w") as file:
        json.dump(settings, file)
    run = subprocess.run([os.environ["PROGRAM"], "analyze", "fish", out], check=True, capture_output=True, text=True)
    return run.stdout.splitlines(), run.stderr.splitlines()


def table(path):
    with open(path) as file:
        return list(csv.reader(file))[1:]


def estimate(values):
    error = statistics.stdev(values) / math.sqrt(len(values)) if len(values) > 1 else None
    return [statistics.fmean(values) if values else None, error]


def both_tails(t, freedom):
    """The series for whole degrees of freedom, from Abramowitz and Stegun's 26.7.3 and 26.7.4."""
    angle = math.atan(abs(t) / math.sqrt(freedom))
    term, total = math.cos(angle) ** (freedom % 2), 0
    for power in range(freedom % 2, freedom - 1, 2):
        total += term
        term *= math.cos(angle) ** 2 * (power + 1) / (power + 2)
    return 1 - ((angle + math.sin(angle) * total) * 2 / math.pi if freedom % 2 else math.sin(angle) * total)


def plain_rows(stimulus, trials, points, saved, interval, fraction):
    """Works a region's rows of responses.csv and averages.csv out from its rows of traces.csv."""
    whole = [(before, after) for before, after in trials if all(points[frame][3] for frame in [*before, *after])]
    ratios = [[float(points[frame][3]) for frame in [*before, *after]] for before, after in whole]
    pixels = [int(points[frame][6]) for before, after in whole for frame in [*before, *after]]
    onset = stimulus["before_frames"]
    baselines = [statistics.fmean(trial[:onset]) for trial in ratios]
    changes = []
    if whole and (level := statistics.fmean(baselines)) > 0:
        changes = [[(ratio - baseline) / level for ratio in trial] for trial, baseline in zip(ratios, baselines)]

    response, error = estimate([statistics.fmean(trial[onset:]) for trial in changes])
    p, verdict = None, "unjudged"
    if len(changes) >= 3:
        # The rounding of traces.csv would move a tiny response's t, so this takes the saved cells, which are checked too.
        p = both_tails(float(saved[3]) / float(saved[4]), len(changes) - 1)
        verdict = "unchanged" if p >= 0.01 or abs(response) < fraction else "up" if response > 0 else "down"
    seen.update([verdict, "gaps" if len(whole) < len(trials) else "no gaps", "baseline" if changes or not whole else "none"])
    names = [stimulus["name"], points[min(points)][0]]
    averages = [
        [*names, frame, frame * interval / 1e6, *estimate([trial[onset + frame] for trial in changes])]
        for frame in range(-onset, stimulus["after_frames"])
    ]
    return [*names, len(whole), response, error, p, verdict, min(pixels, default=None), max(pixels, default=None)], averages


def check_table(path, expected):
    """traces.csv has just seven digits, which is why the plain numbers are only near."""
    for row, plain in zip(table(path), expected, strict=True):
        for cell, value in zip(row, plain, strict=True):
            if isinstance(value, float):
                assert math.isclose(float(cell), value, **NEAR), (row, plain)
            else:
                assert cell == ("" if value is None else str(value)), (row, plain)


def check_map(stimulus, trials, truth, unfading):
    palette, entries = read_indexed_png(f"out/maps/{stimulus['name']}.png")
    before, after = ([frame for trial in trials for frame in trial[side]] for side in [0, 1])
    limit = stimulus.get("map_limit", 0.5)
    for entry, pixel in zip(entries, zip(*truth), strict=True):
        found = {pixel[frame] for frame in before + after}
        fault = next((fault for fault in FAULTS if fault in found), None)
        if trials and not fault:
            rest, answer = (statistics.fmean([pixel[at] * unfading[at] for at in side]) for side in [before, after])
        if fault or not trials or rest <= 0:
            seen[fault or "black"] += 1
            assert palette[entry] == FAULTS[fault or "too_dim"], (fault, pixel)
        else:
            step = min(max((answer / rest - 1 + limit) / (2 * limit) * RAMP, 0), RAMP)
            assert abs(entry - len(FAULTS) + 0.5 - step) < 0.51 and palette[entry] not in FAULTS.values(), (entry, step)


def check(seed, skipped_count):
    random.seed(seed)
    for folder in ["fish", "plain", "out"]:
        shutil.rmtree(folder, ignore_errors=True)
    os.mkdir("fish")
    interval, fraction = random.choice([300_000, 33_333, 1_000_000]), random.choice([0.05, 0.2])
    stimuli = [draw_stimulus(name, interval) for name in ["tap", "flash", "loom"]]
    truth = film(*[(331, 223), (256, 256), (7, 9)][min(seed, 2)], {frame for _, after in stimuli[0][1] for frame in after})
    settings = Camera(SATURATION).settings(MIN_REFERENCE)
    settings |= {"frame_seconds": interval / 1e6, "flats_are_raw": False, "rise": {"fraction": fraction}}

    skipped = random.sample(range(FRAMES), skipped_count)
    kept = [frame for frame in range(FRAMES) if frame not in skipped]
    settings["skip_frames"] = [{"first": frame, "last": frame} for frame in skipped]

    # A fit's correction isn't known here, so with one only the tables are compared.
    is_fitted = seed % 3 == 2
    if not is_fitted:
        settings["fading"] = {"signal_per_second": 0, "reference_per_second": 8000 / interval}
    lines, warnings = analyze("plain", settings)
    printed = analyze("out", settings | {"stimuli": [stimulus for stimulus, _ in stimuli]})
    assert sorted(os.listdir("plain")) == ["frames", "legend.svg", "rises.csv", "summary.txt", "traces.csv"]
    for name in ["legend.svg", "rises.csv", "traces.csv", *(f"frames/{frame:06}.png" for frame in range(FRAMES))]:
        assert filecmp.cmp(f"plain/{name}", f"out/{name}", shallow=False), name

    points, saved = table("out/traces.csv"), table("out/responses.csv")
    responses, averages = [], []
    for stimulus, fitting in stimuli:
        trials = [(before, after) for before, after in fitting if all(frame in kept for frame in [*before, *after])]
        name, verdicts = stimulus["name"], collections.Counter()
        for first in range(0, len(points), len(kept)):
            by_frame = dict(zip(kept, points[first : first + len(kept)], strict=True))
            row, rows = plain_rows(stimulus, trials, by_frame, saved[len(responses)], interval, fraction)
            responses.append(row)
            averages += rows
            verdicts[row[6]] += 1
        counts = ", ".join(f"{verdicts[verdict]} {verdict}" for verdict in ["up", "down", "unchanged", "unjudged"])
        lines.append(f"{name}: {len(trials)} trial{'s' * (len(trials) != 1)}, {counts}")
        if (listed := len(stimulus["seconds"])) > len(fitting):
            warnings.append(f"twocolor: warning: {name}: skipped {listed - len(fitting)} of {listed} trials, which reach outside the recording")
        if len(fitting) > len(trials):
            seen["interrupted"] += 1
            warnings.append(f"twocolor: warning: {name}: skipped {len(fitting) - len(trials)} of {listed} trials, which have skipped frames")
        if not is_fitted:
            check_map(stimulus, trials, truth, [math.exp(-0.008 * frame) for frame in range(FRAMES)])

    assert printed == (lines, warnings), printed
    check_table("out/responses.csv", responses)
    check_table("out/averages.csv", averages)


for seed in range(90):
    check(seed, 0 if seed < 60 else 1 + seed % 4)
assert len(seen) == 13 and min(seen.values()) >= 5, seen
