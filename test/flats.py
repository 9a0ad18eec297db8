#!/usr/bin/env python3
"""Draws flats of any slide under lighting that both colors share, and expects the true ratios.

A pixel has to be uncalibrated just where a flat can't show its lighting. An argument sets the number
of recordings.
"""
import random
import sys

from camera import COLORS, OFFSET, Camera
from filming import analyze

SATURATION, MIN_REFERENCE, RATIO = 4095, 60, 0.5
CAMERA = Camera(SATURATION)
SETTINGS = CAMERA.settings(MIN_REFERENCE)


def draw_flat(lighting):
    """Returns a flat's format and pixels, and where it's clipped. Lighting is in whole steps."""
    code, limit, steps = random.choice([("B", 255, [5, 10, 30]), ("H", SATURATION, [20, 100, 300, 600])])
    step = random.choice(steps)
    counts = [OFFSET + step * level for level in lighting]
    return code, [min(count, limit) for count in counts], [count >= limit for count in counts]


def draw_corrected_flat(lighting):
    """Without its offset, a flat may have any scale, and noise takes its unlit pixels below zero."""
    step = random.choice([1e-3, 0.1, 3000])
    return "f", [step * (level + random.uniform(-1e-3, 1e-3)) for level in lighting], [False] * len(lighting)


def check(seed):
    random.seed(seed)
    lighting = [3, 5] + [random.choice([0, random.randint(3, 20), random.randint(3, 20)]) for _ in range(20)]
    are_raw = seed % 3 > 0
    flats = {color: (draw_flat if are_raw else draw_corrected_flat)(lighting) for color in COLORS}
    reference = [OFFSET + 100 * level for level in lighting]
    signal = [OFFSET + round(RATIO * 100 * level) for level in lighting]

    traces, _ = analyze(
        range(1, len(lighting) + 1),
        {"signal": [signal], "reference": [reference]},
        SETTINGS | {"flats_are_raw": are_raw},
        {color: flat[:2] for color, flat in flats.items()},
    )

    for at, row in enumerate(traces):
        if lighting[at] == 0 or any(clipped[at] for _, _, clipped in flats.values()):
            assert row["pixels_uncalibrated"] == "1", (seed, row)
        else:
            assert row["ratio"] and abs(float(row["ratio"]) - RATIO) < 1e-3, (seed, row)


def check_clipped_bytes():
    """The frames of a 12-bit camera, beside a flat whose second pixel didn't fit in 8 bits."""
    traces, _ = analyze(
        [1, 2],
        {"signal": [[350, 600]], "reference": [[600, 1100]]},
        SETTINGS,
        {"signal": ("B", [200, 255]), "reference": ("H", [1100, 2100])},
    )
    assert [(row["ratio"], row["pixels_uncalibrated"]) for row in traces] == [("0.5", "0"), ("", "1")], traces


def ratios_with_leakage(slide, both_lamps):
    """Films a row with a true ratio of 1, by the sample's lamps and leakages. `slide` has its counts in each color."""
    leakages = {"signal": 0.0625, "reference": 0.125}
    lamps = {color: [1 - (at / 20 - beam) ** 2 for at in range(21)] for color, beam in zip(COLORS, [0.35, 0.65])}

    def film(color, glow, leaks):
        (other,) = set(COLORS) - {color}
        leaked = leakages[color] * glow[other] * leaks
        return [round(OFFSET + glow[color] * own + leaked * stray) for own, stray in zip(lamps[color], lamps[other])]

    traces, _ = analyze(
        range(1, 22),
        {color: [film(color, dict.fromkeys(COLORS, 2000), leaks=True)] for color in COLORS},
        CAMERA.settings(MIN_REFERENCE, **leakages),
        {color: ("H", film(color, dict(zip(COLORS, slide)), both_lamps)) for color in COLORS},
    )
    return [float(row["ratio"]) for row in traces]


def check_leakage():
    """A slide's color doesn't matter if each flat has only its own light. README.md gives the error otherwise."""
    for slide in [(3000, 300), (2000, 2000), (300, 3000)]:
        assert all(abs(ratio - 1) < 0.005 for ratio in ratios_with_leakage(slide, both_lamps=False)), slide
    mixed = ratios_with_leakage((3000, 300), both_lamps=True)
    assert (round(mixed[0], 2), round(mixed[-1], 2)) == (1.29, 0.81), mixed


if __name__ == "__main__":
    check_clipped_bytes()
    check_leakage()
    for seed in range(int(sys.argv[1]) if len(sys.argv) > 1 else 150):
        check(seed)
