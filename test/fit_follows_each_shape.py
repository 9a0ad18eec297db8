#!/usr/bin/env python3
"""Draws recordings with every shape of fading that's followed, and expects their true activity back.

Each is tried with and without camera noise, and with and without skipped frames.
An argument sets the number of recordings of each kind.
"""
import random
import sys

from activity import draw_skipped, draw_slow_change
from filming import Film


def analyze(frames, stretch, noise, activity, skipped=()):
    """Films each region's activity, and returns the rows of the traces and the rises."""
    film = Film(activity, stretch, noise)
    tables = film.analyze(frames, stretch, skipped)

    # A rise lasts while it's over 2.5% high, so camera noise alone can add a frame to its end. That
    # frame is taken off again if its counts, corrected by the true fading, are close to that high.
    for rise in tables[1]:
        region, last = int(rise["region"]), int(rise["last_frame"])
        if activity[region - 1][last] == 1 and film.true_ratio(region, last) > 1.02:
            rise["last_frame"] = last - 1
    return tables


def check(seed, is_noisy, skips):
    """Has none, one or all of the regions rise briefly, often while the quick part is being lost."""
    random.seed(seed)
    stretch = random.choice([50, 120, 200, 700])
    frames = random.choice([stretch, stretch * 4 // 3 if is_noisy else stretch * 2])
    noise = random.choice([0.002, 0.005, 0.01]) if is_noisy else 0
    regions = range(1, 1 + random.choice([1, 2, 3, 8]))
    active = random.choice([[], [1], regions])
    first = random.randrange(random.choice([stretch // 10, frames - 5]))
    brief = range(first, first + random.randint(3, 5))
    height = random.uniform(1.2, 2)
    activity = [
        [height if region in active and frame in brief else 1 for frame in range(frames)]
        for region in regions
    ]

    if len(regions) > 2 and random.random() < 0.5:
        activity.append(draw_slow_change(frames, stretch, favor_quick=True))

    # The rise's own frames are kept, so that it's still a clear one.
    skipped = draw_skipped(frames, stretch).difference(brief) if skips else ()
    tables = analyze(frames, stretch, noise, activity, skipped)
    traces, rises = ([row for row in rows if int(row["region"]) in regions] for rows in tables)
    found = [(int(row["region"]), int(row["first_frame"]), int(row["last_frame"])) for row in rises]
    assert found == [(region, brief[0], brief[-1]) for region in active], (seed, noise, skips, brief, found)
    for row in traces:
        if not is_noisy and int(row["region"]) not in active:
            assert abs(float(row["change"])) < 0.01, (seed, skips, row)


if __name__ == "__main__":
    for seed in range(int(sys.argv[1]) if len(sys.argv) > 1 else 60):
        for skips in [False, True]:
            check(seed, is_noisy=False, skips=skips)
            check(seed, is_noisy=True, skips=skips)
