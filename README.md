# twocolor

twocolor shows when and where a zebrafish's cells were active. It's for recordings with two glowing markers: a *signal* that brightens when a cell is active, and a *reference* that stays steady.

It removes camera offsets and color leakage, corrects for lighting and fading, and divides the signal by the reference, hiding the pixels that can't be trusted. It then writes colored frames, a trace of that ratio for every region that you've marked, and the times when each rose clearly above rest. If you list your stimuli, it also averages and maps the responses to them.

## Try it
Run these in the project's folder. They build the program, film a simulated larva, and analyze that recording.

    stet build -o tmp/twocolor
    tmp/twocolor sample tmp/fish
    tmp/twocolor analyze tmp/fish tmp/results

The last command prints:

    twocolor: warning: region 5 has saturated pixels in 2 of 100 frames, so its rises and responses may be wrong
    100 frames, 7 regions, 8 rises
    fading was fitted: the last frame's ratios are scaled by 0.729

The warning is expected, since one of the larva's cells is too bright for the camera. The pictures are now in tmp/results/frames, and tmp/results/rises.csv lists the rises. Its first row says that region 1 rose from 3 to 5.4 seconds, and that its ratio went from 0.5 to 1.5.

The results folder has to be new, and appears whole or not at all. The exit code is 1 if the recording can't be used, 2 for a wrong command line, and 3 if the results couldn't be saved.

Before you rely on results of your own, read [Limits](#limits), since many of those get no warning, and [What's proved, and what isn't](#whats-proved-and-what-isnt).

## The results
The results folder has these files.

| File | What it holds |
|-|-|
| frames/000000.png … | Each pixel's ratio, from purple to yellow. Too dim is black, saturated is white, and uncalibrated is gray |
| legend.svg | The color scale, which is the same for every frame |
| traces.csv | For each region and each frame that isn't skipped: the ratio, its uncertainty, its change from rest (ΔR/R), the pixels used, and those left out as saturated, too dim, uncalibrated or faded |
| rises.csv | Each rise's start, peak and end |
| summary.txt | What the command printed, with its warnings |

A region's ratio is the mean of the ratios of the pixels that it uses, weighted by their reference. Its uncertainty is one standard deviation of shot and read noise. A pixel isn't used in a frame if it's saturated, if its reference is too dim, or if it's *uncalibrated*, which means that the darks or flats can't show its offset or lighting. A pixel that's mostly too dim by the end of the recording has *faded*, and is usually left out of every frame.

A region's rest is its median ratio. A rise starts when `frames` points in a row are above rest by `sigmas` times the noise, and by `fraction` of rest. It lasts while they stay above half that height. The noise is the trace's scatter around rest, or the point's own uncertainty if that's larger. The `rise` setting below has those three numbers.

## Your own recording
A recording is a folder of these files, which can't be links to other folders. The images are uncompressed grayscale TIFFs in strips, all of one size, with 8 or 16 bits a pixel. Darks and flats may also be 32-bit floats. BigTIFF and ImageJ's large stacks are read too. Each file has to hold just one color and one plane.

| File | What it holds |
|-|-|
| signal.tif, reference.tif | The aligned frames of each color |
| signal_dark.tif, reference_dark.tif | Frames taken with no light, which are averaged |
| signal_flat.tif, reference_flat.tif | The lighting corrections: frames of an even slide, which are averaged. Each has only its own color's light |
| regions.tif | One image, in which each pixel is its region's number, or 0 for none |
| settings.json | The settings below. The sample has one to copy |

**Each flat has to hold only its own color's light,** since leakage isn't removed from flats. Film signal_flat.tif with just the signal's lamp on, and reference_flat.tif with just the reference's. If either lamp also makes the slide glow in the other color, use a slide for each flat that glows only in that flat's color.

settings.json is one JSON object, with these settings.

| Setting | Default | Meaning |
|-|-|-|
| `frame_seconds` | required | The time from one frame to the next |
| `min_reference` | required | A reference with fewer counts than this above its offset, either before or after leakage is removed, is too dim |
| `signal`, `reference` | required | An object for each color, with the next four settings |
| … `saturation` | required | A raw count of this or more is saturated, such as 4095 for a 12-bit camera |
| … `electrons_per_count` | required | The camera's gain, which sets the shot noise |
| … `leakage` | 0 | The counts that land in this color for each count of the other marker in its own |
| … `read_noise` | from the darks | In counts. It's needed if there's only one dark frame |
| `flats_are_raw` | true | Set it to false if the flats have had their offset removed, or are normalized |
| `fading` | fitted | Exponential rates, as in `{"signal_per_second": 0.004, "reference_per_second": 0.02}` |
| `colors` | automatic | The ratios at the ends of the color scale, as in `{"low": 0.4, "high": 1.5}` |
| `rise` | `{"sigmas": 4, "fraction": 0.05, "frames": 3}` | What counts as a rise. Add `"rest_frames": N` if only the first N frames are at rest |
| `stimuli` | none | The stimuli to average over, as in "Responses to stimuli" below |
| `skip_frames` | none | The frames to leave out, as in "Skipping frames" below |

Both markers fade under the light, usually at different rates, which would make every ratio drift. Unless you give the rates in `fading`, the command fits a correction to the recording itself. That takes a recording in which most regions are mostly at rest, as [Fading](#fading) explains.

## Responses to stimuli
A noisy or busy cell may answer every stimulus and never show a rise. To find those, list your stimuli in settings.json:

    "stimuli": [{"name": "flash", "seconds": [10, 30, 50, 70, 90], "before_frames": 5, "after_frames": 10}]

The summary then has a line for each, which counts its trials, and then the regions:

    flash: 5 trials, 1 up, 1 down, 3 unchanged, 0 unjudged

| Setting | Default | Meaning |
|-|-|-|
| `name` | required | 1 to 32 lowercase letters, digits, `-` or `_`. No two stimuli can share one |
| `seconds` | required | When it was given, from frame 0: one time or more, in any order |
| `before_frames`, `after_frames` | required | How many frames a trial has before its onset, and starting at it. Each is at least 1 |
| `map_limit` | 0.5 | The change, either way, at the ends of its map's colors |

A time's *onset* is the first frame at or after it, to the microsecond, and two times of one stimulus can't share one. Trials may overlap. Those that reach outside the recording, or have a skipped frame, don't *fit*. They're left out, with a warning. Listing stimuli changes no trace, rise or frame picture, and has no part in fitting the fading.

A trial counts for a region only if its trace has a ratio in every frame of it. Its *baseline* is the mean ratio of its before frames. A frame's *change* is its ratio less that baseline, divided by the mean baseline of the counted trials. A trial's *response* is the mean change of its after frames. `p` is from a two-sided t-test of the responses against zero, and if they're all equal it's 0, or 1 if they're zero. A region is:
- `unjudged`, with no `p`, if under three trials count or the mean baseline isn't positive
- `up` or `down`, if `p` is under 0.01 and the mean response is at least the rise's `fraction` from zero
- otherwise `unchanged`.

| File | What it holds |
|-|-|
| responses.csv | For each stimulus and region: the trials that count, their mean response, its error, `p`, the verdict, and the fewest and most pixels used in those trials. If those two differ, the response may be a change in which pixels are usable |
| averages.csv | For each stimulus, region and frame of a trial, with the onset at 0: the mean change and its error |
| maps/flash.png | Each pixel's mean ratio in the after frames of all the trials that fit, divided by that in their before frames, less 1. It runs from blue through pale yellow to red |
| maps/flash.svg | That map's color scale |

An error is the trials' sample standard deviation, divided by the root of their number. A cell is empty if it can't be worked out.

A map is corrected for fading, and shows unmarked and faded pixels too. A pixel that's unusable in any of its frames is hidden, in the colors of the frame pictures. It's also black if its before mean isn't positive, or if no trial fits.

## Skipping frames
When the fish twitches, each region briefly sees its neighbors, which can look like a rise. List those frames in settings.json:

    "skip_frames": [{"first": 40, "last": 43}, {"first": 71, "last": 71}]

Both ends are included, and frames count from 0. Spans may overlap, and come in any order. It's a bad setting if a span runs backward or names a frame that the recording doesn't have, or if every frame is skipped. The other frames are *kept*. The summary says how many were skipped:

    100 frames (5 skipped), 7 regions, 8 rises

**A skipped frame keeps its picture, and what it holds changes nothing else.** It has no rows in traces.csv, and no part in rest, rises, fitted fading, faded pixels, the automatic color scale, averages or maps. Every frame keeps its number and time, and `rest_frames` counts skipped ones too. The summary still gives the last frame's fading correction, even if that's skipped.

A skipped frame neither starts nor ends a rise, and rises.csv counts it in `unmeasured_frames`. A warning of frames with no usable pixels counts only those that are kept. **One skipped frame costs a stimulus each whole trial that has it,** in the averages and the map alike.

## Limits
These are the ways in which results can mislead. The command only warns of one where it says so below.

### Files
An ImageJ or OME-TIFF hyperstack, which has several colors, or several planes at several times, is refused. But **an OME-TIFF with no more pages than its `SizeT` is read as consecutive frames,** since its other colors or planes may be in other files. So a hyperstack that was cut short, or split into files by time, can get through. So does one whose description's sizes can't be read.

**An OME-TIFF of several stage positions is read as consecutive frames. So are several planes with neither ImageJ's nor OME's description.** Neither gets a warning, so split such files first.

A blank signal frame, as from a camera that dropped one, counts as a measurement unless it's skipped. There's no warning.

### Calibration
If a flat holds both colors' light, the other color's leak is taken for lighting. Where the two lamps light the field differently, the ratios are then wrong by a steady factor that depends on the place and on the slide's color. **Flats can't show how they were filmed, so there's no warning.** With the sample's lamps and leakages, one slide under both lamps, with 3,000 counts of signal and 300 of reference, makes a true ratio of 1 run from 1.29 to 0.81 across the field.

A margin that's unlit in just one flat, as aligning the colors can leave, scales every ratio. There's no warning.

Two or three dark frames give a poor read noise for a quiet camera, and so a poor uncertainty. There's no warning, so film more of them or set `read_noise`. An uncertainty also leaves out errors in the flats, the leakage and the fading.

### Rises and verdicts
- A region that's raised for half of the recording or more shows no rise, unless you set `rest_frames`.
- A weak, long response may be listed as several rises, with no warning.
- A rise can span any number of skipped frames.
- A region's steady drift can get a verdict of `up` or `down`, with no warning.
- **About one busy region in a hundred passes by chance,** for each stimulus, so expect some 100 among 10,000 busy ones. The test also takes the trials to be independent, which those that overlap aren't, so they can pass by chance far more often.

### Fading
All regions share one correction, which is 1 at frame 0, and applies to frames, traces and uncertainties alike. Unless you give the rates, it's fitted to the whole recording, or to just the `rest_frames`, after which the curve carries on. The frames that it's fitted to are the *fitted stretch*.

**Fitted fading starts at the first kept frame in which any region has a ratio,** so the shutter may open late. The correction is 1 up to and including that frame. From there, the fit and all of its limits are as if the earlier frames were cut out, even if they were lit and skipped. Frame numbers, times, `rest_frames` and given rates still count from frame 0.

The fit follows two shapes:
- Each color fades exponentially, at its own rate.
- Either color, or both, may also lose a quick part: up to a third of its brightness, with a time constant from a fiftieth to a fifth of the fitted stretch. It's allowed for only if it stands clearly above the noise.

Noise aside, a silent region then stays within 1% of rest. Brief activity isn't taken for fading, and nor is a slow change in a minority of equally bright regions. Nor are responses to a repeated stimulus, whatever their spacing and the recording's length.

Two kinds of region are left out of the fit: *faint* ones, whose signal is lost in the camera's noise or whose reference is close to `min_reference`, and noisy ones beside brighter ones. "Most regions" in this section means most of the others. The command warns if that leaves under half of them, or if it has to fit to faint ones after all.

A region's *noise* here is its uncertainty as a fraction of its ratio. It's *noisy* if that's over three times the least noisy region's, unless there are enough like it to show the fading well. In 100 frames, that takes 3 regions with up to 3.4% of noise, or 25 with up to 10%, counting the less noisy ones too. A longer recording takes fewer, but over 10% is always too much.

**A fit needs most regions to be at rest for over half of every twentieth of the fitted stretch,** which in 2,000 frames is 51 of each 100. They needn't rest at the same times. With less rest the fit may be wrong, and there's no warning, so set `fading` or `rest_frames`. A fit also has these limits:
- **Activity in most regions that dies away from the first frame can't be told from fading, and is taken as fading.** With noise, so may be a weak or slow decay that starts a frame or two later. So leave some rest before the first stimulus.
- Nor can a slow or lasting change in most regions, such as a drug's, be told from it. For those experiments, set `fading` from a control, and set `rest_frames`.
- **Noisy regions have no say, so a slow change in most of the brighter ones is taken as fading,** even if that's just one cell. If it may change slowly, mark more bright regions or set `fading`.
- No region counts as noisy beside one that has no ratio in the first twentieth of the fitted stretch, or too few to fit to. If every bright region is like that, noisy ones can spoil the fit, and hide a bright one's rise.
- A quick part has to be seen. If most regions are active for nearly all the time that it takes, those frames can be corrected wrongly, and their rise can be mistimed or, with noise, missed. If most regions dip at the start, the fading after that can look like a rise.
- Regions that fade at different rates, as they can under uneven light, still share one correction. They can then gain false rises or lose real ones.
- An error due to noise grows after the `rest_frames`, so make them a good part of the recording.

### Fading with skipped frames
A fit of fading sees only the kept frames of its stretch, which adds these limits:
- The rest that it needs is counted among the kept frames: over half of every twentieth of those.
- A quick part's time constant is still measured against the whole fitted stretch, from where fading starts, and the part has to be seen in the kept frames. If only a few of them show it, those can be corrected wrongly.
- The curve is carried across skipped frames. **If the first frames are lit and skipped, their fading isn't corrected.** All the later ratios are then off by one factor, which alters no rise, change from rest or response. But a response in most regions that decays from the first kept frame is then taken as fading. If the last frames are skipped, their pictures and the summary's factor are a forecast.
- The kept frames have to be spread widely enough to predict the recording, from where fading starts to its end. That takes ten or more, and if they're all at the start of that, about 42 of 100, or three tenths of a long recording. Only those among any `rest_frames` count. With too few, fading isn't corrected and the command warns, so set `fading`.

### Pixels that fade out of use
A region's ratio would shift as it lost pixels, since those that are left may have another ratio. So a pixel has *faded* if it's counted as too dim in over half of the recording's last ten kept frames, or of all of those if there are fewer, whatever `rest_frames` is. **A faded pixel is left out of its region in every frame, from frame 0.** It has no part in traces, rises, fitted fading or the automatic color scale. In a frame where it's usable, `pixels_faded` counts it, and the picture still shows it.

If a region has faded pixels, and none of its others is usable in any of those last frames, it keeps them. If it has any ratio, the command warns that the ratio may drift.

This has its limits:
- Fewer pixels make a noisier trace, in which a small rise may not be clear. A region may be left with just a few, and how many depends on where the recording stops.
- **A kept pixel that drops out can still shift a ratio,** whether it does so in the last five frames, or through noise, movement or saturation. Near `min_reference`, noise also picks the pixels that look brighter, which lowers the ratio.

The command warns of a rise whose peak change is under twice the relative change in `pixels_used`, from rest to that peak, and still lists it. A few pixels that are far brighter than the others can shift a ratio by more, and a shift can also hide a rise. Unless saturation is the cause, neither gets a warning. So check `pixels_used`, and mark regions whose reference stays well above `min_reference`.

### Pixels that saturate
A saturated pixel's true count is unknown, so its region's ratio comes from the others. **If a region saturates in part, a response of any size can be split in two, hidden or reversed, and a silent region can show a rise.** Traces, rises and verdicts are left as they are, so film it with less light.

The command warns once of each region whose `pixels_saturated` differs between any two frames in which it has a ratio. The warning counts the kept frames in which it has any saturated pixel, and all the kept frames. It isn't given if the same number saturate in every frame with a ratio, even if they're different pixels. A frame in which all of a region's usable pixels saturate has no ratio, and is warned of as having no usable pixels.

## Tolerance and speed
The SIMD kernel works in single precision. Given the same calibration, **each pixel's ratio is within one part in a million of a plain double-precision version's,** and its uncertainty within ten. A region's ratio is as close, unless its pixels' ratios have both signs and nearly cancel. The two can disagree on whether a pixel is too dim only within one part in a million of `min_reference`.

These are whole-brain recordings with fitted fading, on four cores. slow/whole_brain.py films and times them.

| Pairs of frames | Regions | Size | Time, if cached | Time, from disk | Memory |
|-|-|-|-|-|-|
| 900 of 2048 x 1024 | 10,000 | 8 GB | 3.4 s | 13 s | 305 MB |
| 6,000 of 512 x 512 | 1,300 | 6 GB | 2.7 s | 13 s | 220 MB |

A fit reads the frames of its stretch twice, and the last ten kept frames are read once more to find the faded pixels, which takes about 40 ms at 2048 x 2048. Frames are streamed, but traces stay in memory, at about 24 bytes for each region in each frame: 65,535 regions over 200 frames took 4 s and 550 MB. The pictures compress only long runs of one color, so a lit pixel takes about a byte.

Maps read the frames of their trials once more, for up to 16 stimuli at a time. Eight stimuli, whose trials each cover nearly every frame, about double the cached times above, and take no more memory. Skipping a few twitches changes neither time nor memory.

## What's proved, and what isn't
A rule that's *proved* holds for every input, and the compiler checks that it still does. One that's *only tested* has held on the cases that were tried. In short, and with the gaps and conditions below, it's proved that a trace never uses a saturated or too dim pixel, that each point's counts are exact, and that a pixel's ratio is within its tolerance. Reading the files, the calibration, the fit of fading and the statistics are only tested. No file from a real microscope has been tried.

The proofs are about the code that the command runs, one step at a time. These gaps apply to all of them:
- **Reading is only tested.** The proofs start from the counts and region numbers that were read, and from the calibration. That's each pixel's offsets and lighting, and also the `saturation`, `leakage` and `min_reference` that it's judged by.
- **Joining the steps is only tested.** A frame is handled a band of pixels at a time. No proof says that the bands are put back in order, or that each step is handed the right frames, region, settings and fading correction.
- **Writing the tables, pictures and warnings is only tested,** except where it says otherwise below.
- No proof rules out a crash, or the refusal of a good recording.

**A pixel** (src/ratios.stet, src/precision.stet)
- It's usable exactly when neither color is saturated, its lighting is known, and its reference reaches `min_reference` both before and after leakage is removed.
- Double precision would agree on whether it's too dim, except within one part in a million of `min_reference`.
- Its ratio is within one part in a million of what double precision gives. That's if its signal is at least a hundredth of a count from zero, and neither lighting nor fading scales it over a millionfold.
- Fainter signals and the uncertainty's tolerance are only tested. So is the exactness of subtracting an offset, which the last two rules rely on.

**A trace** (`Regions`, `Recording.add_up`, `Block`, `Points`, `write_trace_rows`)
- Each number in regions.tif, other than 0, is one region, which has just the pixels with that number.
- In each frame, a region adds up just its usable pixels that aren't left out as faded. Each is added once, with its own offsets and lighting.
- In a kept frame, a point's five counts are exactly its region's used, saturated, too dim, uncalibrated and faded pixels, and add up to the region's area.
- A point has a ratio exactly when it used a pixel. That ratio comes from its own frame's pixels, and is the one that's picked for that frame's row of traces.csv.

**A faded pixel** (src/faded.stet, `Film.endings_in`, `Findings.add`)
- A pixel is found to have faded exactly when it's counted as too dim in over half of the last ten kept frames, or of all of those if there are fewer.
- A region keeps its faded pixels exactly when none of its others is usable in any of those frames. Otherwise just its faded pixels are left out.
- If a region keeps them and has any ratio, its warning is added to the list.

**Saturation** (`Findings.add`)
- If two of a region's points have ratios, and differ in how many pixels saturated, its warning is added to the list.
- The warning's words and numbers are only tested, and so is giving it once and to no other region.

**A picture** (`Recording.scan`, `Recording.read_lanes`, `RawBand`, `Scale.paint`, `Easel.add`)
- Each pixel is drawn from its own counts and calibration.
- It gets a place on the color scale exactly when it's usable. The shortcuts that speed up drawing change no pixel's color.
- Which color a ratio or a fault gets is only tested.

**A rise** (src/rises.stet)
- Once it's known which points are high above rest, every long enough run of them starts a rise or lies within one. Every rise starts with such a run, and no two overlap.
- Finding rest, the noise and the high points is only tested. So are a rise's frame numbers, times and peak, and the warning that it may be a change of pixels.

**A response** (src/stimuli.stet, src/responses.stet)
- Given its onset, each time has one trial if all of that trial's frames are in the recording and kept, and otherwise none.
- The trials that are picked for a region are exactly those in which it has a ratio in every frame. Each is picked once and whole, with the ratios of its own frames.
- No region is `up` or `down` if its count of trials is under three, or its mean response is too small or the wrong way.
- Finding the onsets, counting and averaging the trials that were picked, `p` and the range of pixels are only tested. So is calling a region that responds `up` or `down`.

**A map** (src/maps.stet, `Recording.measure_piece`, `Trials.uses_of`)
- A pixel that's unusable in any frame of a map's trials never gets a place on its color scale.
- For each frame, it's worked out exactly how many trials have it before their onsets, and how many after.
- It's only tested that a map adds up each frame just that many times, that a change gets the right color, and that usable pixels are shown.

**A skipped frame** (src/skipping.stet, `Settings.kept_frames`, `Points.of`, `Trials.new`, `maps.draw`)
- If the settings are accepted, a frame is skipped exactly when it's in one of their spans, and some frame is kept.
- A trace has no ratio and no counts in a skipped frame, and its other points keep their own frames' numbers.
- No trial that fits has a skipped frame, and a frame is only measured for the maps if it's in such a trial.
- It's only tested that a skipped frame has no rows, moves no other frame's time, and has no part in the warnings, the automatic color scale or the fit of fading.

**Saving** (src/main.stet)
- Files are only written by a library call that makes a whole folder at once, and it's never asked to replace one. The one exception is the code that opens the unfinished folder and flushes it to the disk.
- It's only tested, on a simulated disk, that the results are whole or absent after a kill, a power cut or a failing disk. That's done both with and without the early flushes of a large recording.

Every run checks that the groups of frames that make up a trace follow one another from frame 0.

These are also only tested. A *drawn* recording is a simulated one, made up at random.
- The vector loops keep to the tolerance, on generated pixels. The built program's every ratio, count and color is also compared with a second plain version in Python, on frames of six bands that all differ, with fading given, fitted, and fitted at rest.
- Calibration, the fading fit and the uncertainties together recover the simulated larva's true ratios and firing times.
- With leakage, a slide's color doesn't change the ratios if each flat has only its own light.
- Fading of the shapes above isn't a rise and doesn't hide a brief one, on drawn recordings with and without camera noise.
- Faint regions don't spoil a bright one's correction, on drawn recordings.
- Silent noisy regions cost a bright one no clear rise, and give it no false one, on drawn recordings with camera noise.
- A cell's fading rim neither invents a rise nor hides a response of 20%, on drawn recordings with camera noise.
- A rise that's only kept pixels dropping out gets a warning, on drawn recordings.
- Repeated responses aren't taken for fading, wherever the recording stops, on drawn recordings with barely enough rest.
- What a skipped frame holds changes no result but its own picture, on drawn recordings. With no fading, their traces, rises and pictures are also those of the recording with the frames cut out, but for numbers and times.
- Fading is still followed with twitches, a regular beat or up to a third of the fitted stretch skipped, on drawn recordings.
- Dark, saturated or skipped frames at the start affect fitted fading just as cutting them out does, on drawn recordings.
- Listing stimuli changes no trace, rise or frame picture, on drawn recordings. The built program's averages, verdicts and maps are compared there with a plain version in Python.
- Averaging ten flashes finds noisy and busy cells that rises miss, and about one busy region in a hundred passes by chance, on a drawn recording with camera noise.
- TIFFs are read, hyperstacks are refused, and PNGs and tables are written correctly.
- The fast medians and the tables' digits are the same as plain versions'.

## For programmers
`stet test --fix` runs the tests after an edit. A change has to pass `stet prove --thorough`, and then `stet test --thorough --scripts`. NOTES.md has the rules that a change has to keep.

| Where | What's there |
|-|-|
| src/analyze.stet | The steps of an analysis, and the place to start reading |
| src/recording.stet, src/tiff.stet | Reading and measuring the frames |
| src/fading.stet | The correction for fading. src/stretch.stet says how its fit numbers frames, and src/voters.stet which regions get a say |
| src/warnings.stet, src/summary.stet | Each region's warnings, and what's printed |
| src/result_files.stet, src/workers.stet | Each file of the results, and the threads' jobs that make them |
| src/main.tests, src/scenarios/ | Tests of the whole command, on a simulated machine. src/fixtures.tests films their recordings |
| test/ | Scripts that try the built program. The files that don't begin with `#!` are their helpers |
