# Notes

## Open questions about the spec
- **Which files does the facility supply?** The spec names no format. We read uncompressed grayscale TIFF stacks, which microscope software and Fiji can all write, and take the regions as a label image, so regions can't overlap.
- **Is fading measured beforehand?** We take the rates from the settings if they're there, and otherwise fit them to the recording. A fit can't tell fading from a slow change in most regions' activity.
- **Is a low first frame rest, or a dip?** If most regions jump up just after the start and then decay, that could be a rise, or quick fading after a dip. We report the rise.
- **What if most regions are active for all of a quick part?** The two can't then be fully told apart, so rules 4 and 8 can fail in those frames. We take the likeliest curve.
- **When is the fish at rest?** We take a region's median as its rest, unless the settings say that the recording begins with a quiet period.

## Rules that must always hold
1. A pixel that's saturated in either color, or whose reference is too dim, never contributes to a trace.
2. Every trace point states exactly how many pixels it used, and a point that used none has no ratio.
3. A SIMD ratio is within one part in a million of the plain version's.
4. Camera offsets, leakage, uneven lighting and fading of the shapes in README.md don't show up as activity, even with camera noise.
5. A rise is reported when a region stays clearly above rest, and only then. It's reported once.
6. A pixel that can't be trusted is never drawn in the color of a ratio.
7. My results are complete or absent, and nothing that I already have is overwritten.
8. Allowing for fading never hides a brief, clear rise.

## Other rules
- Frames and seconds count from 0, and a rise's end is its last raised frame.
- A pixel with several faults is counted once: as saturated, or else uncalibrated, or else too dim.
- A pixel is uncalibrated if it saturates in any dark or raw flat frame, or gets under 5% of either flat's average light.
- Each flat is scaled to an average of 1, so a slide's color doesn't change the ratios. Leakage is removed before lighting is corrected.
- Dimness is judged before lighting and fading are corrected, so more pixels are hidden as the reference fades.
- A signal below its offset gives a negative ratio, which is kept so that traces aren't biased upward.
- The change from rest is left empty if rest isn't positive.
- A frame in which a region has no usable pixels neither starts nor ends a rise. rises.csv counts such frames inside each rise, and the command warns of them.
- Fading is fitted from up to 100 evenly spaced frames, which are within `rest_frames` if that's set. The search for a quick part also uses more of the first frames.
- If no region has ten of those evenly spaced frames, spread widely enough to predict the whole recording, fading isn't corrected and the command warns.
- A quick part stands clearly above the noise at four standard deviations. Without one, fading is one exponential drift, the median of the regions'.
- A quick part in just one color is followed up to nine tenths of its brightness, and down to a hundredth of the fitted stretch. So is activity in most regions that dies away from the first frame. If it's briefer than that, it may still be reported as a rise.
- Fading that would change the ratio over a millionfold is refused, and so are two leakages whose product is over 0.9.
- The automatic color scale runs from 0 to the 99.5th percentile of the regions' ratios in up to 100 frames, or to twice their median if that's more. A ratio beyond an end gets that end's color.
- The tables have seven significant digits, and times are rounded to a microsecond.
