// Finds the faint regions, whose ratios camera noise has biased. They would mislead a fit of
// fading.
//
// A fit only takes positive ratios, which overstate a signal that's lost in the noise. And near
// `min_reference`, the pixels that are kept are those that noise has brightened.
import parallel
import ./ratios { Optics }
import ./recording { Recording }
import ./traces { Block, Points }

// Either bias is small this many standard deviations from its limit.
const signal_sigmas = 2.0
const reference_sigmas = 3.0

// A trace is judged in this many equal parts, or fewer if they'd have too few points.
const max_parts = 10
const min_part_points = 10

// Whether each region is faint. `blocks` has the uncorrected sums of the frames that are fitted to.
pub fn of_regions(fish: Recording, blocks: [Block]) -> List<Bool> {
  parallel.filled_by(fish.regions.all.size, region => {
    references = traces.references_of(blocks, region)
    is_faint(Points.of(blocks, region, fish.kept), references, fish.calibration.optics)
  })
}

// Whether a region is seldom measured, or is faint in most of any part of its trace. `references`
// has its total reference in each frame.
fn is_faint(points: Points, references: [F64], optics: Optics) -> Bool {
  size = points.series.size()
  parts = min(size / min_part_points, max_parts)
  if parts == 0 { return true }

  var flags = List<Bool>()
  flags.reserve(size)
  for span in points.spans {
    if span.counts.used == 0 { continue }
    for frame in span.start..span.end {
      sample = points.series.at(flags.size)
      reference = references[frame] / F64(span.counts.used)
      flags.push(
        sample.ratio < signal_sigmas * sample.uncertainty
          or is_near_limit(F32(sample.ratio * reference), F32(reference), optics)
      )
    }
  }

  for part in 0..parts {
    in_part = flags[part * size / parts..(part + 1) * size / parts]
    if 2 * in_part.count(flag => flag) > in_part.size { return true }
  }

  false
}

fn is_near_limit(signal: F32, reference: F32, optics: Optics) -> Bool {
  F64(reference - optics.min_reference)
    < reference_sigmas * F64(optics.reference_noise(signal, reference))
}
