# Notes

## Rules that must always hold
1. A pixel that's saturated in either color, or whose reference is too dim, never contributes to a trace. Nor does a faded one, unless I'm warned that its region kept it.
2. Every point's five counts are exact, and add up to its region's area. A point that used no pixels has no ratio.
3. A pixel's SIMD ratio is within one part in a million of the plain version's.
4. A rise is reported when a region stays clearly above rest, and only then. It's reported once.
5. Camera offsets, leakage and uneven lighting don't show up as activity, even with camera noise.
6. Fading, and allowing for it, neither invent a rise nor hide a clear one, even with camera noise. That goes for a brief rise, for repeated responses wherever the recording stops, and for a bright region beside silent noisy ones.
7. Pixels that fade out of use neither invent a rise nor hide one that's clear in the pixels that are kept.
8. If a region's `pixels_saturated` differs between two frames in which it has a ratio, I'm warned. A steady `pixels_saturated` gets no warning, even if `pixels_used` changes.
9. A pixel that can't be trusted in a frame never has the color of a ratio in that frame's picture, or of a change in a map whose trials have that frame.
10. Every average uses exactly the whole trials that it states, once each. Listing stimuli changes no trace, rise or frame picture.
11. What a skipped frame holds changes nothing but its own picture, and skipping it moves no other frame's number or time.
12. Dark or skipped frames at the start affect fitted fading just as cutting them out would.
13. My results are complete or absent, and nothing that I already have is overwritten.

Rule 6 holds within README.md's limits on fading, which give the shapes that a fit follows, the rest that it needs, and what skipping frames adds. Rules 4 to 7 hold within its limits on pixels that fade out of use or saturate, except in a region that's warned of having no pixel that stays bright enough.

## Other rules
These are the ones that neither SPEC.md nor README.md gives.

### Files and settings
- An ImageJ description starts with `ImageJ=`, and counts wherever it is among the first page's descriptions, with or without a last newline. If there are several, any can make it a hyperstack, and the largest `images` counts.
- An OME description is XML whose outermost element is `OME`, in any of the first page's description tags. A missing `SizeC` or `SizeZ` counts as 1. Its sizes can't be read if it has no `SizeT`, or if any of the three isn't a positive whole number.
- A file whose last description tag is damaged is refused. A damaged one before that is passed over.
- Fading that would change the ratio over a millionfold is refused, and so are two leakages whose product is over 0.9.
- A run that's killed or interrupted leaves a folder named .partial-tree-of-NAME beside the results. The next run with that name removes it.
- The tables have seven significant digits, and times are rounded to a microsecond.

### Pixels and pictures
- A pixel with several faults is counted once: as saturated, or else uncalibrated, or else too dim, or else faded. In a map, it has the first of those that it has in any frame of the trials, even if its before mean isn't positive.
- A pixel is uncalibrated if it saturates in any dark or raw flat frame, or gets under 5% of either flat's average light. In an 8-bit file, 255 is saturated.
- Each flat is scaled to an average of 1 over the pixels that saturate in neither color. So if each holds only its own color's light, how bright it is doesn't change the ratios.
- Leakage is removed, and dimness is judged, before lighting and fading are corrected. So more pixels are hidden as the reference fades.
- A signal below its offset gives a negative ratio, which is kept so that traces aren't biased upward.
- The automatic color scale runs from 0 to the 99.5th percentile of the regions' ratios in up to 100 kept frames, or to twice their median if that's more. A ratio or a change that's beyond an end of its scale gets that end's color.

### Rest and rises
- A rise's end is its last raised frame.
- The change from rest is left empty if rest isn't positive.
- A frame in which a region uses no pixels neither starts nor ends a rise. rises.csv counts such frames inside each rise, and the command warns of them as having no usable pixels, even if a faded one was usable.
- If all of the `rest_frames` are skipped, each region is warned of as having no usable pixels at rest.
- For the warning that a rise may be a change of pixels, that change is measured from the median `pixels_used` at rest, as a fraction of the smaller number.

### Fitted fading
- One ratio is enough to start the fitted stretch, even in a faint region, so a hot pixel that's usable in the dark can start it early.
- Fading is fitted from every kept frame of the fitted stretch, through the medians of 100 equal bins of those frames, or of single frames if there are fewer. The search for a quick part divides the first bins further. If no region is measured in ten of the equal bins, spread widely enough to predict every frame from where fading starts, fading isn't corrected and the command warns.
- A region is faint if, in most points of any tenth of its fitted trace, its ratio is under twice its uncertainty, or the mean reference of the pixels that it uses is within three standard deviations of `min_reference`. A short trace has fewer parts, of at least ten points. With under ten points in all, a region counts as faint.
- A region's noise is that of the noisiest tenth of its fitted trace. Regions are good enough together if the noisiest one's noise, divided by the root of all their points, is at most 0.2%. At most 2,500 points count. The warning of a fit to few regions calls the noisy ones faint too.
- Responses are repeated if a quarter of the regions have three or more, each of which is four standard deviations from rest, either way, or leaves a gap among the kept frames. Fading is then fitted to just the resting frames, unless that would leave under a quarter of some twentieth's points at rest, or give most regions a dip in the first tenth that doesn't repeat.
- A quick part stands clearly above the noise at four standard deviations. Without one, fading is one exponential drift: the median of the regions', or with repeated responses, that of their shared rest.
- A quick part in just one color is followed up to nine tenths of its brightness, and down to a hundredth of the fitted stretch. So is activity in most regions that dies away from the first frame. If it's briefer than that, it may still be reported as a rise.
- If most regions jump up just after the start and then decay, that's reported as a rise, and isn't quick fading after a dip. If they're active for all of a quick part, the likeliest curve is taken.

### Stimuli
- An empty list of stimuli is the same as none.
- A stimulus's times and the frames' are each rounded to a microsecond before they're compared. Two times with one onset are refused even if it's after the recording ends.
- A trial that reaches outside the recording is only warned of for that, even if it also has a skipped frame.
- A frame that's in several trials of one stimulus counts once for each, in its averages and in its map.
- With one counted trial there's a response but no error. If the mean baseline isn't positive, only the trials and the range of pixels are given.
- A trial that's longer than the recording still has its empty rows in averages.csv, unless its stimulus would have over a million of them, when it has none. So a mistyped count can't fill the disk.
