// Words what the command prints, and the warnings that are about a whole recording or stimulus.
import ./fading { Fading }
import ./findings { Findings }
import ./responses { Verdict }
import ./skipping { KeptFrames }
import ./stimuli { Trials }

pub data Summary { lines: List<Text> = [], warnings: List<Text> = [] }

pub fn Summary.new(found: Findings, kept: KeptFrames, fading: Fading) -> Summary {
  (frame_count, skipped) = (kept.frame_count(), kept.skipped_count())
  aside = if skipped > 0 { " ({skipped.with_commas()} skipped)" } else { "" }
  counts = [
    frame_count.with_noun("frame", "frames") + aside,
    found.regions.with_noun("region", "regions"),
    found.rises.with_noun("rise", "rises"),
  ]
  var summary = Summary { lines: [counts.join(", ")], warnings: found.warnings }
  if fading.source is :unknown {
    summary.warnings.push(
      "fading wasn't allowed for: there's too little rest to fit it, so set its rates"
    )
  } else {
    factor = fading.correction(frame_count - 1).to_fixed(3)
    summary.lines.push(
      "fading was {fading.source.name}: the last frame's ratios are scaled by {factor}"
    )
  }

  if fading.doubt is some(doubt) {
    summary.warnings.push(match doubt {
      :few_regions(fitted) => "fading was fitted to just {fitted.with_noun("region", "regions")}, as most are faint or hidden"
      :faint_regions => "fading was fitted to faint regions, and may be wrong, so set its rates"
    })
  }

  summary
}

// `verdicts` has one for each region.
pub fn Summary.add_stimulus(edit self, trials: Trials, verdicts: [Verdict]) {
  name = trials.stimulus.name
  counts = Verdict.all.map(verdict => {
    "{verdicts.count(found => found == verdict).with_commas()} {verdict.name}"
  })

  @lines.push("{name}: {trials.onsets.size.with_noun("trial", "trials")}, {counts.join(", ")}")
  listed = "{trials.stimulus.seconds.size} trials"
  if trials.outside() > 0 {
    @warnings.push(
      "{name}: skipped {trials.outside()} of {listed}, which reach outside the recording"
    )
  }

  if trials.interrupted > 0 {
    @warnings.push("{name}: skipped {trials.interrupted} of {listed}, which have skipped frames")
  }
}

pub fn Summary.file_text(self) -> Text {
  (@lines + @warnings.map(text => "warning: {text}")).join("\n") + "\n"
}
