"""Draws what a fish does: its responses, its slow changes, and the frames in which it moves.

A region's activity is its level in each frame, which is 1 at rest.
"""
import math
import random

# A response's height, by the fraction of it that has passed.
SHAPES = {
    "square": lambda passed: 1,
    "ramp": lambda passed: 1 - passed,
    "exponential": lambda passed: math.exp(-4 * passed),
    "swell": lambda passed: math.sin(0.3 + 2.7 * passed),
}


def rests_enough(levels, stretch):
    balance = [0] * 20
    for frame in range(stretch):
        balance[frame * 20 // stretch] += 1 if levels[frame] == 1 else -1
    return min(balance) > 0


def draw_responses(frames, stretch, regions):
    """Returns a description, and each region's level in every frame."""
    in_step = max(round(stretch / 100 * random.choice([0.5, 1, 1, 2, 5])), 2)
    period = random.choice([in_step, random.randint(2, 12), random.randint(3, stretch // 10)])
    longest = min((period - 1) // 2, stretch // 40) or 1
    length = random.choice([longest, random.randint(1, longest)])
    shape = random.choice(list(SHAPES))
    height = random.choice([0.4, -0.3, random.uniform(0.02, 0.15), random.uniform(0.15, 2)])
    start = random.choice([period, random.randint(1, period), random.randint(1, stretch // 2)])
    end = random.choice([frames, frames, random.randint(start, frames)])
    tiring = random.choice([0, 0, random.uniform(0, 10)])
    lag = random.choice([0, 0, length, random.randrange(period)])

    activity = [[1] * frames for _ in range(regions)]
    for region, levels in enumerate(activity):
        for onset in range(start + region * lag % period, end, period):
            peak = height * (1 + math.exp(-tiring * onset / stretch)) / 2
            for frame in range(onset, min(onset + length, frames)):
                levels[frame] = 1 + peak * SHAPES[shape]((frame - onset) / length)
    return f"{shape} {height=:.2f} {length=} {period=} {start=} {end=} {tiring=:.1f} {lag=}", activity


def draw_slow_change(frames, stretch, favor_quick=False):
    """Draws a region that never rests, to mislead a fit. Its time constant is from a thirtieth of the stretch to all of it."""
    change = random.uniform(-0.3, 0.5)
    lasting = stretch / (random.uniform(1, 30) if favor_quick else 30 ** random.random())
    return [1 + change * math.exp(-frame / lasting) for frame in range(frames)]


def draw_skipped(frames, stretch):
    """Draws some twitches, a regular beat, or up to a third of the fitted stretch at its start, its end or between."""
    kind = random.choice(["twitches", "beat", "long"])
    if kind == "twitches":
        firsts = random.sample(range(frames), random.randint(3, max(3, frames // 25)))
        return {frame for first in firsts for frame in range(first, min(first + random.randint(1, 4), frames))}
    if kind == "beat":
        period = random.randint(2, 20)
        return set(range(random.randrange(period), frames, period))
    length = random.randint(stretch // 20, stretch // 3)
    first = random.choice([0, stretch - length, random.randrange(stretch // 10), random.randrange(stretch - length)])
    return set(range(first, first + length))
