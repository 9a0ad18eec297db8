#!/usr/bin/env python3
"""Draws fading recordings of a repeated stimulus, and expects every clear response back, and no more.

Most regions rest for over half of every twentieth of the fitted stretch, and often for barely that.
An argument sets the number of recordings of each kind.
"""
import math
import random
import statistics
import sys

from filming import Film, draw_skipped

# A response's height, by the fraction of it that has passed.
SHAPES = {
    "square": lambda passed: 1,
    "ramp": lambda passed: 1 - passed,
    "exponential": lambda passed: math.exp(-4 * passed),
    "swell": lambda passed: math.sin(0.3 + 2.7 * passed),
}


def rests_enough(levels, stretch):
    balance = [0] * 20
    for frame in range(stretch):
        balance[frame * 20 // stretch] += 1 if levels[frame] == 1 else -1
    return min(balance) > 0


def draw_responses(frames, stretch, regions):
    """Returns a description, and each region's level in every frame."""
    in_step = max(round(stretch / 100 * random.choice([0.5, 1, 1, 2, 5])), 2)
    period = random.choice([in_step, random.randint(2, 12), random.randint(3, stretch // 10)])
    longest = min((period - 1) // 2, stretch // 40) or 1
    length = random.choice([longest, random.randint(1, longest)])
    shape = random.choice(list(SHAPES))
    height = random.choice([0.4, -0.3, random.uniform(0.02, 0.15), random.uniform(0.15, 2)])
    start = random.choice([period, random.randint(1, period), random.randint(1, stretch // 2)])
    end = random.choice([frames, frames, random.randint(start, frames)])
    tiring = random.choice([0, 0, random.uniform(0, 10)])
    lag = random.choice([0, 0, length, random.randrange(period)])

    activity = [[1] * frames for _ in range(regions)]
    for region, levels in enumerate(activity):
        for onset in range(start + region * lag % period, end, period):
            peak = height * (1 + math.exp(-tiring * onset / stretch)) / 2
            for frame in range(onset, min(onset + length, frames)):
                levels[frame] = 1 + peak * SHAPES[shape]((frame - onset) / length)
    return f"{shape} {height=:.2f} {length=} {period=} {start=} {end=} {tiring=:.1f} {lag=}", activity


def clear_frames(film, region, kept, stretch, uncertainties):
    """The frames that would start a rise with room to spare, if the fading were known exactly."""
    ratios = [film.true_ratio(region, frame) for frame in kept]
    resting = [ratio for frame, ratio in zip(kept, ratios) if frame < stretch]
    rest = statistics.median(resting)
    scatter = 1.4826 * statistics.median(abs(ratio - rest) for ratio in resting)
    high = [ratio - rest > max(6 * scatter, 6 * own, 0.07) for ratio, own in zip(ratios, uncertainties)]
    return {kept[at + step] for at in range(len(kept) - 2) if all(high[at : at + 3]) for step in range(3)}


def check_region(film, region, levels, stretch, noise, tables):
    trace, rises = ([row for row in rows if int(row["region"]) == region] for rows in tables)
    spans = [range(int(row["first_frame"]), int(row["last_frame"]) + 1) for row in rises]
    invented = [span for span in spans if all(levels[frame] <= 1 for frame in span)]
    assert not invented, f"region {region} has false rises in {invented[:3]}"

    kept = [int(row["frame"]) for row in trace]
    clear = clear_frames(film, region, kept, stretch, [float(row["uncertainty"]) for row in trace])
    hidden = sorted(clear.difference(*spans))
    assert not hidden, f"region {region} has no rise in frames {hidden[:9]}"

    error = max(abs((1 + float(row["change"])) / levels[frame] - 1) for row, frame in zip(trace, kept))
    assert noise or error < 0.01, f"region {region} is {error:.1%} from its true level"


def draw(seed, is_noisy):
    """Returns a description, each region's activity, its film, and the lengths and stretches to analyze."""
    random.seed(seed)
    stretch = random.choice([100, 200, 400, 1000, 2000]) + random.choice([0, 10, random.randrange(60)])
    frames = random.choice([stretch, stretch, stretch * 5 // 4])
    sooner = frames - random.randint(1, 9)
    stops = [(frames, stretch), (sooner, min(stretch, sooner))]
    responding = random.choice([1, 2, 2, 3, 7])
    while True:
        about, activity = draw_responses(frames, stretch, responding)
        if all(rests_enough(levels, fitted) for levels in activity for _, fitted in stops):
            break

    activity += [[1] * frames] * random.randint(0, 1)
    checked = list(activity)

    # One more region may never rest. It's only there to mislead the fit.
    if len(activity) > 1 and random.random() < 0.3:
        change, lasting = random.uniform(-0.3, 0.5), stretch / 30 ** random.random()
        activity.append([1 + change * math.exp(-frame / lasting) for frame in range(frames)])

    noise = random.choice([0.002, 0.005, 0.01]) if is_noisy else 0
    return about, checked, noise, Film(activity, stretch, noise), stops


def skipped_leaving_rest(activity, frames, stretch):
    """With barely enough rest, there may be no such frames to be found."""
    for _ in range(30):
        skipped = draw_skipped(frames, stretch)
        kept = [frame for frame in range(stretch) if frame not in skipped]
        if all(rests_enough([levels[frame] for frame in kept], len(kept)) for levels in activity):
            return skipped
    return set()


def check(seed, is_noisy, skips=False):
    about, checked, noise, film, stops = draw(seed, is_noisy)
    for frames, stretch in stops[:1] if skips else stops:
        skipped = skipped_leaving_rest(checked, frames, stretch) if skips else ()
        tables = film.analyze(frames, stretch, skipped)
        try:
            for region, levels in enumerate(checked, 1):
                check_region(film, region, levels, stretch, noise, tables)
        except AssertionError as error:
            sys.exit(f"{seed=} {noise=} {frames=} {stretch=} skipped={sorted(skipped)[:9]} {about}: {error}")


if __name__ == "__main__":
    for seed in range(int(sys.argv[1]) if len(sys.argv) > 1 else 40):
        check(seed, is_noisy=False)
        check(seed, is_noisy=True)
