# Notes

## Open questions about the spec
- **Which files does the facility supply?** The spec names no format. We read uncompressed grayscale TIFF stacks, which microscope software and Fiji can all write, and take the regions as a label image, so regions can't overlap.
- **Is fading measured beforehand?** We take the rates from the settings if they're there, and otherwise fit them to the recording. A fit can't tell fading from a slow change in most regions' activity.
- **When is the fish at rest?** We take a region's median as its rest, unless the settings say that the recording begins with a quiet period.

## Rules that must always hold
1. A pixel that's saturated in either color, or whose reference is too dim, never contributes to a trace.
2. Every trace point states exactly how many pixels it used, and a point that used none has no ratio.
3. A SIMD ratio is within one part in a million of the plain version's.
4. Camera offsets, leakage, uneven lighting and fading don't show up as activity.
5. A rise is reported when a region stays clearly above rest, and only then. It's reported once.
6. A pixel that can't be trusted is never drawn in the color of a ratio.
7. My results are complete or absent, and nothing that I already have is overwritten.
