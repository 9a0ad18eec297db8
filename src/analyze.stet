// The `analyze` command, which measures every frame of a recording and saves the results.
import parallel
import ./color_scale { Scale }
import ./fading { Fading }
import ./recording { Recording }
import ./saving
import ./summary { Summary }
import ./survey
import ./traces { Block }
import ./workers { Study }

pub fn run(folder: Path, out: Path, flush_bytes: Size) -> Summary {
  fish = recording.open(folder)
  var blocks = fish.measure(List.filled_by(Fading.frames_to_fit(fish), frame => Size(frame)))
  fading = Fading.of(fish, blocks)
  scale = fish.settings.colors else automatic_scale(fish, fading, blocks)
  for edit block in blocks { block.scale(frame => F64(fading.correction(frame))) }
  saving.save_results(out, flush_bytes, Study.new(fish, fading, scale), blocks)
}

// `known` has the uncorrected sums of some of the first frames.
fn automatic_scale(fish: Recording, fading: Fading, known: [Block]) -> Scale {
  chosen = survey.spread_over(fish.kept.all.size).map(at => fish.kept.all[at])
  others = chosen.filter(frame => frame >= (known.last()?.frames.end else 0))
  var ratios = parallel
    .map(known, block => {
      var found = List<F64>()
      for frame in chosen {
        if block.frames.start <= frame < block.frames.end {
          block.add_ratios(frame, F64(fading.correction(frame)), edit found)
        }
      }

      found
    })
    .flatten()

  for block in fish.measure(others) {
    for at in block.frames.start..block.frames.end {
      block.add_ratios(at, F64(fading.correction(others[at])), edit ratios)
    }
  }

  Scale.covering(ratios)
}
