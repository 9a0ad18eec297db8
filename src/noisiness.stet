// Finds the noisy regions, which would only add noise to a fit of fading beside better ones.
//
// A fit goes by what most regions do, so noisy ones could outvote a bright one. But it takes the
// others to tell a bright one's slow change from fading, so they're kept if they're good enough.
import math
import ./stretch { PlacedTrace }

// A region is only noisy if it has over this many times the best one's noise.
const max_noise_ratio = 3.0

// Such regions are still good enough if averaging all of their points leaves this much noise. No
// more than `max_points` count, since the bias of a few whole counts doesn't average out.
const max_averaged_noise = 0.002
const max_points = 2500

// A trace's noise is judged in this many equal parts.
const part_count = 10

// `noise` is a region's uncertainty as a fraction of its ratio. `can_lead` says that it's measured
// widely enough to show the fading without the others.
pub data Quality { noise: F64, points: Size, can_lead: Bool }

// The noisiest part counts, so that a slow climb can't make one region brighter than its equals.
// The trace isn't empty, and its ratios are positive.
pub fn Quality.new(trace: PlacedTrace, can_lead: Bool) -> Quality {
  points = trace.size()
  parts = min(points, part_count)
  noises = List.filled_by(parts, part => {
    (start, end) = (part * points / parts, (part + 1) * points / parts)
    math.sum(trace.uncertainties[start..end]) / math.sum(trace.ratios[start..end])
  })

  Quality { noise: noises.max() else panic("a trace has samples"), points, can_lead }
}

// A region with more noise than this is noisy.
pub fn noise_limit(regions: [Quality]) -> F64 {
  ranked = regions.sorted_by(region => region.noise)
  best = ranked.first_where(region => region.can_lead) else return F64.infinity()
  var limit = max_noise_ratio * best.noise, points = 0
  for region in ranked {
    points = min(points + region.points, max_points)
    if region.noise <= max_averaged_noise * F64(points).sqrt() { limit = max(limit, region.noise) }
  }

  limit
}
