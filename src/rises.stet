// Finds when a trace rose clearly above rest.
//
// It sees only the frames in which the region was measured. So a cell that saturates at its peak
// has one rise and not two, and a frame with no measurement is never evidence of one.
import json { Json }
import ./series { Sample, Series }
import ./statistics

pub data Rest { ratio: F64, scatter: F64 }
pub data Rise { first: Sample, peak: Sample, last: Sample, measured_frames: Int }

pub type FrameCount = Int where it >= 1
type Factor = F64 where it >= 0.0, "can't be negative"

// What counts as clearly above rest.
pub data Rule is Json {
  sigmas: Factor = 4.0,             // A point has to clear rest by this many standard deviations,
  fraction: Factor = 0.05,          // and by this fraction of rest,
  frames: FrameCount = 3,           // for this many measured frames in a row.
  rest_frames: FrameCount? = none,  // Rest is taken from this many first frames, or else from all.
}

// Returns none if the region was never measured at rest.
pub fn rest_of(trace: Series, rule: Rule) -> Rest? {
  resting = trace.frames.partition_point(frame => rule.rest_frames is not some(end) or frame < end)
  ratios = trace.ratios[..resting]
  ratio = try statistics.median(ratios)
  Rest { ratio, scatter: try statistics.scatter(ratios, ratio) }
}

// A rise starts when a trace is `high`, and lasts until it's `resting`, which is at half that
// height. The band between keeps a noisy decay from counting as several rises.
type Level = resting | raised | high

inline fn larger(a: F64, b: F64) -> F64 {
  if a > b { a } else { b }
}

inline fn level_of(sample: Sample, rest: Rest, rule: Rule) -> Level {
  // A point from a few dim pixels has to rise further to be believed.
  noise = larger(rest.scatter, sample.uncertainty)
  margin = larger(rule.sigmas * noise, rule.fraction * rest.ratio.abs())
  height = sample.ratio - rest.ratio
  if height > margin { :high } else if height > margin / 2.0 { :raised } else { :resting }
}

simd fn levels_of(trace: Series, rest: Rest, rule: Rule) -> List<Level> {
  List.filled_by(trace.size(), at => level_of(trace.at(at), rest, rule))
}

pub fn find(trace: Series, rest: Rest, rule: Rule) -> List<Rise> {
  find_spans(levels_of(trace, rest, rule), rule.frames).map(span => {
    peak = trace.ratios[span.start..span.end].find_max_by(ratio => ratio)
      else panic("a span is never empty")
    Rise {
      first: trace.at(span.start),
      peak: trace.at(span.start + peak),
      last: trace.at(span.end - 1),
      measured_frames: span.end - span.start,
    }
  })
}

data Span { start: Size, end: Size }

spec fn is_high_for(levels: [Level], start: Int, frames: Int) -> Bool {
  0 <= start
    and start + frames <= levels.size
    and every at in start..start + frames { levels[at] == :high }
}

// The span starts with enough high frames, and ends just where the trace comes back to rest.
spec fn is_rise(levels: [Level], span: Span, frames: Int) -> Bool {
  span.start + frames <= span.end <= levels.size
    and is_high_for(levels, span.start, frames)
    and every at in span.start..span.end { levels[at] != :resting }
    and (span.end == levels.size or levels[span.end] == :resting)
}

fn find_spans(levels: [Level], frames: FrameCount) -> List<Span> {
  // Nothing is made up, reported twice or missed.
  claim every span in result { is_rise(levels, span, frames) }
  claim every at in 1..result.size { result[at - 1].end < result[at].start }
  claim every at in 0..levels.size {
    if is_high_for(levels, at, frames) {
      any span in result { span.start <= at < span.end }
    }
  }

  var spans = List<Span>(), from: Size = 0
  while next_span(levels, from, frames) is some(span) {
    invariant if spans.last() is some(last) { last.end == from and is_rise(levels, last, frames) }
    invariant every at in 0..from {
      if is_high_for(levels, at, frames) {
        any found in spans { found.start <= at < found.end }
      }
    }

    spans.push(span)
    from = span.end
  }

  spans
}

fn next_span(levels: [Level], from: Size, frames: FrameCount) -> Span? {
  claim if result is some(span) { from <= span.start and is_rise(levels, span, frames) }
  claim every at in from..(result?.start else levels.size) { not is_high_for(levels, at, frames) }

  var start = from
  for at in from..levels.size {
    if levels[at] != :high {
      start = at + 1
    } else if at + 1 - start == frames {
      var end = at + 1
      while end < levels.size and levels[end] != :resting { end += 1 }
      return Span { start, end }
    }
  }

  none
}
