#!/usr/bin/env python3
"""Draws bright regions among silent ones of any lesser brightness, and expects every clear rise back, and no more.

The others have too much signal to be faint, but may be noisy enough to mislead the fit by their
number. An argument sets the number of recordings.
"""
import random
import sys

from activity import draw_responses, draw_slow_change, rests_enough
from clear_rises import check_region
from filming import BRIGHTNESS, Film


def draw_bright(frames, stretch):
    """Returns the activity of each bright region. The first rises once, or they all respond repeatedly."""
    regions = random.choice([1, 1, 2, 3])
    if stretch < 100 or random.random() < 0.6:
        first, height = random.randrange(stretch // 10, frames - 4), random.uniform(1.08, 1.2)
        brief = [height if first <= frame < first + 4 else 1 for frame in range(frames)]
        return [brief] + [[1] * frames] * (regions - 1)
    while True:
        _, activity = draw_responses(frames, stretch, regions)
        if all(rests_enough(levels, stretch) for levels in activity):
            return activity


def draw_noisy(frames):
    """Returns the signal of each, as a share of a bright one's. Often it's a few counts, and barely not faint."""
    counts = random.choice([random.uniform(5, 15), 5 * 1000 ** random.random()])
    spread = random.choice([1, 1, 3])
    return [[counts * spread ** random.random() / BRIGHTNESS] * frames for _ in range(random.choice([1, 2, 2, 3, 9, 60]))]


def check(seed):
    random.seed(seed)
    stretch = random.choice([40, 100, 100, 400])
    frames = random.choice([stretch, stretch, stretch * 5 // 4])
    bright, noise = draw_bright(frames, stretch), random.choice([0.005, 0.01])
    others = draw_noisy(frames)

    if len(bright) > 1 and random.random() < 0.3:
        others.append(draw_slow_change(frames, stretch))

    film = Film(bright + others, stretch, noise)
    tables = film.analyze(frames, stretch)
    try:
        for region, levels in enumerate(bright, 1):
            check_region(film, region, levels, stretch, noise, tables)
    except AssertionError as error:
        sys.exit(f"{seed=} {noise=} {frames=} {stretch=} bright={len(bright)} others={len(others)} at {others[0][0]:.4f}: {error}")


if __name__ == "__main__":
    for seed in range(int(sys.argv[1]) if len(sys.argv) > 1 else 200):
        check(seed)
