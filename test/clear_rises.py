"""Checks that a region of a Film got every clear rise, and no false one."""
import statistics


def clear_frames(film, region, kept, stretch, uncertainties):
    """The frames that would start a rise with room to spare, if the fading were known exactly."""
    ratios = [film.true_ratio(region, frame) for frame in kept]
    resting = [ratio for frame, ratio in zip(kept, ratios) if frame < stretch]
    rest = statistics.median(resting)
    scatter = 1.4826 * statistics.median(abs(ratio - rest) for ratio in resting)
    high = [ratio - rest > max(6 * scatter, 6 * own, 0.07) for ratio, own in zip(ratios, uncertainties)]
    return {kept[at + step] for at in range(len(kept) - 2) if all(high[at : at + 3]) for step in range(3)}


def check_region(film, region, levels, stretch, noise, tables):
    trace, rises = ([row for row in rows if int(row["region"]) == region] for rows in tables)
    spans = [range(int(row["first_frame"]), int(row["last_frame"]) + 1) for row in rises]
    invented = [span for span in spans if all(levels[frame] <= 1 for frame in span)]
    assert not invented, f"region {region} has false rises in {invented[:3]}"

    kept = [int(row["frame"]) for row in trace]
    clear = clear_frames(film, region, kept, stretch, [float(row["uncertainty"]) for row in trace])
    hidden = sorted(clear.difference(*spans))
    assert not hidden, f"region {region} has no rise in frames {hidden[:9]}"

    error = max(abs((1 + float(row["change"])) / levels[frame] - 1) for row, frame in zip(trace, kept))
    assert noise or error < 0.01, f"region {region} is {error:.1%} from its true level"
