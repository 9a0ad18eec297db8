#!/usr/bin/env python3
"""Draws fading recordings of a repeated stimulus, and expects every clear response back, and no more.

Most regions rest for over half of every twentieth of the fitted stretch, and often for barely that.
Each is tried with and without camera noise, and with and without skipped frames.
An argument sets the number of recordings of each kind.
"""
import random
import sys

from activity import draw_responses, draw_skipped, draw_slow_change, rests_enough
from clear_rises import check_region
from filming import Film


def draw(seed, is_noisy):
    """Returns a description, each region's activity, its film, and the lengths and stretches to analyze."""
    random.seed(seed)
    stretch = random.choice([100, 200, 400, 1000, 2000]) + random.choice([0, 10, random.randrange(60)])
    frames = random.choice([stretch, stretch, stretch * 5 // 4])
    sooner = frames - random.randint(1, 9)
    stops = [(frames, stretch), (sooner, min(stretch, sooner))]
    responding = random.choice([1, 2, 2, 3, 7])
    while True:
        about, activity = draw_responses(frames, stretch, responding)
        if all(rests_enough(levels, fitted) for levels in activity for _, fitted in stops):
            break

    activity += [[1] * frames] * random.randint(0, 1)
    checked = list(activity)

    if len(activity) > 1 and random.random() < 0.3:
        activity.append(draw_slow_change(frames, stretch))

    noise = random.choice([0.002, 0.005, 0.01]) if is_noisy else 0
    return about, checked, noise, Film(activity, stretch, noise), stops


def skipped_leaving_rest(activity, frames, stretch):
    """With barely enough rest, there may be no such frames to be found."""
    for _ in range(30):
        skipped = draw_skipped(frames, stretch)
        kept = [frame for frame in range(stretch) if frame not in skipped]
        if all(rests_enough([levels[frame] for frame in kept], len(kept)) for levels in activity):
            return skipped
    return set()


def check(seed, is_noisy, skips):
    about, checked, noise, film, stops = draw(seed, is_noisy)
    for frames, stretch in stops[:1] if skips else stops:
        skipped = skipped_leaving_rest(checked, frames, stretch) if skips else ()
        tables = film.analyze(frames, stretch, skipped)
        try:
            for region, levels in enumerate(checked, 1):
                check_region(film, region, levels, stretch, noise, tables)
        except AssertionError as error:
            sys.exit(f"{seed=} {noise=} {frames=} {stretch=} skipped={sorted(skipped)[:9]} {about}: {error}")


if __name__ == "__main__":
    for seed in range(int(sys.argv[1]) if len(sys.argv) > 1 else 40):
        for skips in [False, True]:
            check(seed, is_noisy=False, skips=skips)
            check(seed, is_noisy=True, skips=skips)
