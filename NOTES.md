# Notes

## Open question
- Should a region be warned of if its `pixels_saturated` is steady but not 0, and its `pixels_used` changes? For now it isn't, since that's nearly always one hot pixel beside a dim rim. But it leaves a gap in rule 19: a used pixel could saturate in just the frames in which a faded, dim or uncalibrated one stops saturating. The counts can't always tell those two apart.

## Rules that must always hold
1. A pixel that's saturated in either color, or whose reference is too dim, never contributes to a trace.
2. Every point's five counts are exact, and add up to its region's area. A point that used no pixels has no ratio.
3. A pixel's SIMD ratio is within one part in a million of the plain version's.
4. Camera offsets, leakage, uneven lighting and fading of the shapes in README.md don't show up as activity, even with camera noise.
5. A rise is reported when a region stays clearly above rest, and only then. It's reported once.
6. A pixel that can't be trusted is never drawn in the color of a ratio.
7. My results are complete or absent, and nothing that I already have is overwritten.
8. Allowing for fading never hides a brief, clear rise.
9. If most regions rest for over half of every twentieth of the fitted stretch, allowing for fading neither hides a clear response nor invents one, even with camera noise.
10. Stopping such a recording a few frames sooner doesn't change which of the earlier clear responses are found.
11. A faded pixel contributes to no point of a trace, unless I'm warned that its region kept it.
12. Pixels that fade out of use neither invent a rise nor hide a clear one.
13. Every average uses exactly the whole trials that it states, once each.
14. A pixel that's unusable in any frame of a map's trials never has the color of a change.
15. Listing stimuli changes no trace, rise or frame picture.
16. What a skipped frame holds changes nothing but its own picture.
17. Skipping a frame moves no other frame's number or time.
18. Dark or skipped frames at the start affect fitted fading just as cutting them out would.
19. If saturation changes how many pixels a region's ratios come from, I'm warned.
20. Silent dim regions never cost a bright one a clear rise.

Rules 4, 8 to 10 and 20 hold within README.md's limits on fading, which include those that skipping frames adds. Rules 4, 5, 8 and 12 hold within its limits on pixels that fade out of use or saturate, except in a region that's warned of having no pixel that stays bright enough. Rule 10 is about responses that are clear in the pixels that are kept. Rule 19 goes by `pixels_saturated`, as the open question says.

## Other rules
- Frames and seconds count from 0, and a rise's end is its last raised frame.
- An ImageJ description starts with `ImageJ=`, and counts wherever it is among the first page's descriptions, with or without a last newline. If there are several, any can make it a hyperstack, and the largest `images` counts.
- An OME description is XML whose outermost element is `OME`, in any of the first page's description tags. A missing `SizeC` or `SizeZ` counts as 1. Its sizes can't be read if it has no `SizeT`, or if any of the three isn't a positive whole number.
- A pixel with several faults is counted once: as saturated, or else uncalibrated, or else too dim, or else faded.
- A pixel is uncalibrated if it saturates in any dark or raw flat frame, or gets under 5% of either flat's average light. In an 8-bit file, 255 is saturated.
- Each flat is scaled to an average of 1 over the pixels that saturate in neither color. So if each holds only its own color's light, how bright it is doesn't change the ratios. Leakage is removed from the frames before lighting is corrected, and never from the flats.
- Dimness is judged before lighting and fading are corrected, so more pixels are hidden as the reference fades.
- A signal below its offset gives a negative ratio, which is kept so that traces aren't biased upward.
- The change from rest is left empty if rest isn't positive.
- A frame in which a region uses no pixels neither starts nor ends a rise. rises.csv counts such frames inside each rise, and the command warns of them as having no usable pixels, even if a faded one was usable. A skipped frame is the same, but is in neither of that warning's numbers.
- If all of the `rest_frames` are skipped, that isn't a bad setting. Each region is warned of as having no usable pixels at rest.
- A rise gets a warning if its peak change is under twice the change in the number of pixels used, from their median at rest, as a fraction of the smaller number.
- The fitted stretch begins where fitted fading starts. One ratio is enough to start it, even in a faint region, so a hot pixel that's usable in the dark can start it early.
- Fading is fitted from every kept frame of the fitted stretch, through the medians of 100 equal bins of those frames, or of single frames if there are fewer. The search for a quick part divides the first bins further.
- A region is faint if, in most points of any tenth of its fitted trace, its ratio is under twice its uncertainty, or the mean reference of the pixels that it uses is within three standard deviations of `min_reference`. A short trace has fewer parts, of at least ten points. With under ten points in all, a region counts as faint.
- For telling which regions are dim, a region's noise is that of the noisiest tenth of its fitted trace. Regions are good enough together if the noisiest one's noise, divided by the root of all their points, is at most 0.2%. At most 2,500 points count. The warning of a fit to few regions counts dim ones as faint.
- If no region is measured in ten of the equal bins, spread widely enough to predict every frame from where fading starts, skipped or not, fading isn't corrected and the command warns.
- Responses are repeated if a quarter of the regions have three or more, each of which is four standard deviations from rest, either way, or leaves a gap among the kept frames. Fading is then fitted to just the resting frames, unless that would leave under a quarter of some twentieth's points at rest, or give most regions a dip in the first tenth that doesn't repeat.
- If most regions jump up just after the start and then decay, that's reported as a rise, and isn't quick fading after a dip. If they're active for all of a quick part, the likeliest curve is taken.
- A quick part stands clearly above the noise at four standard deviations. Without one, fading is one exponential drift: the median of the regions', or with repeated responses, that of their shared rest.
- A quick part in just one color is followed up to nine tenths of its brightness, and down to a hundredth of the fitted stretch. So is activity in most regions that dies away from the first frame. If it's briefer than that, it may still be reported as a rise.
- Fading that would change the ratio over a millionfold is refused, and so are two leakages whose product is over 0.9.
- The automatic color scale runs from 0 to the 99.5th percentile of the regions' ratios in up to 100 kept frames, or to twice their median if that's more. A ratio beyond an end gets that end's color.
- A stimulus's times and the frames' are each rounded to a microsecond before they're compared. Two times with one onset are refused even if it's after the recording ends.
- An empty list of stimuli is the same as none.
- A trial that reaches outside the recording is only warned of for that, even if it also has a skipped frame.
- A frame that's in several trials of one stimulus counts once for each, in its averages and in its map.
- With one counted trial there's a response but no error, and with two there's an error but no `p`. If the mean baseline isn't positive, only the trials and the range of pixels are given.
- A trial that's longer than the recording still has its empty rows in averages.csv, unless its stimulus would have over a million of them, when it has none. So a mistyped count can't fill the disk.
- In a map, a pixel has the first of the faults that it has in any frame of the trials, even if its before mean isn't positive. A change beyond `map_limit` gets that end's color.
- A run that's killed or interrupted leaves a folder named .partial-tree-of-NAME beside the results. The next run with that name removes it.
- The tables have seven significant digits, and times are rounded to a microsecond.
