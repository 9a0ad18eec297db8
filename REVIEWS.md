# Reviews
Bugs 1 to 5 below have been fixed, 3 and 5 by a warning. For bug 6, README.md now says how to film the flats. The owner has decided that the other limits stand.

## 2027-01-08, at 37444c6
I ran the built program on about 11,000 drawn recordings, with strong fading, quick parts, spontaneous activity, a changing minority, regions of mixed brightness, and up to 80% of the frames skipped. I also tried the edges of `skip_frames`, `stimuli`, `rise` and `colors`, odd TIFF descriptions, links, pipes, files cut short or replaced during a run, kills, and two runs with one results folder. The largest inputs were 200,000 frames, 65,535 regions, 300 stimuli and 2,350 overlapping trials, and none took over 9 s. Nothing panicked, and no results were partial or overwritten. I had no file from a real microscope.

### Bugs, worst first
**1. Beside dim regions, fitted fading can hide a bright cell's clear rise, with no warning.**
- Input: 100 frames with camera noise and no fading. Region 1 is bright, and rises by 20% in frames 40 to 43, which is some 30 times its uncertainty. Regions 2 and 3 are silent, with ratios of about 3.5 times their uncertainty, so they aren't faint. Run this in an empty folder, with test/ on `PYTHONPATH` and the built program in `PROGRAM`:

      import random, filming
      random.seed(11)
      count = lambda light: round(100 + random.gauss(light, (light / 2 + 1) ** 0.5))
      signal = [[count(36000 if 40 <= at < 44 else 30000), count(8), count(8)] for at in range(100)]
      reference = [[count(30000), count(1000), count(1000)] for at in range(100)]
      camera = {"saturation": 65535, "electrons_per_count": 2, "read_noise": 1}
      settings = {"min_reference": 60, "signal": camera, "reference": camera}
      filming.analyze([1, 2, 3], {"signal": signal, "reference": reference}, settings)
      print(open("out/summary.txt").read())

- Right answer: a rise of region 1 in frames 40 to 43, which is what it gives with both `fading` rates set to 0. NOTES.md's rules 8 and 9 say that allowing for fading hides no clear rise, "even with camera noise". Most regions rest in every frame, so none of README.md's limits applies.
- It printed `0 rises` and `the last frame's ratios are scaled by 1.130`. Region 1's resting ratio climbs from 0.99 to 1.12. Of seeds 0 to 99, three lose the rise. A rise of 10% is lost in eight with 15 counts in place of 8, and in three with nine dim regions.

**2. Some ImageJ hyperstacks are read as consecutive frames, with no warning.**
- Input: signal.tif and reference.tif with 200 pages, which are 10 planes at each of 20 times. One region's ratio is 1.5 in the last three planes and 1 in the others, and never changes with time. The first page has either of these:
  - The description `ImageJ=\nhyperstack=true\nimages=200\nchannels=1\nslices=10\nframes=20`, with TIFF's closing NUL and no newline before it. As I remember it, that's what Bio-Formats writes in a plain TIFF, but I couldn't check.
  - Two descriptions: `ImageJ=1.54f\nimages=200\nslices=10\nframes=20\nhyperstack=true\n`, and then `{"shape": [200, 1, 1]}`.
- Right answer: exit code 1, since README.md says that an ImageJ hyperstack is refused. It is, if the first gets a last newline, or the two descriptions change places.
- It printed `200 frames, 1 region, 20 rises` for each, and exited with 0. A description that ends in `channels=2` gets through too. A stack in ImageJ's large layout, whose description ends in `images=200`, is read as 1 frame.

**3. A false rise from one saturated pixel doesn't get its warning.**
- Input: 100 frames of three silent regions of 100 pixels, evenly lit, with offsets of 100 and `saturation` 4095. Every pixel has 300 counts of signal, and 300 × exp(−frame / 250) of reference. But one pixel of region 1 is a bright speck, with 4,500 in place of that last 300, so it's saturated until frame 29.
- Right answer: no rise, or a rise with a warning. README.md says "The command warns of each rise that a change in `pixels_used` could explain", and this one is nothing else: `pixels_used` is 99 in it, and 100 after it. The program follows NOTES.md's threshold for that warning, but the threshold doesn't keep this promise.
- It listed a rise of 14% in frames 0 to 29, and gave no warning. It does much the same with camera noise, and with the true `fading` given.

### For the owner to decide
README.md or NOTES.md allows each of these, but they could mislead. None gave a warning. Unless it says otherwise, each is 100 frames of three regions, with camera noise.
- **A response can get the opposite verdict.** In one region of 20 pixels, every pixel's signal rose by half after each of five flashes, which saturated the 8 with the highest ratios. The verdict was `down`, by 42%, with a `p` of 1e-10. Only `fewest_pixels` shows it. Should a verdict get the warning that a rise does?
- **Skipping the first frames can turn a response into fading.** All regions jump by half at frame 10, and decay. That's 3 rises. With frames 0 to 9 skipped it's none, and the last frame is scaled by 2.88, where 0.78 is true. Should a fit warn if so much of its correction is in skipped frames?
- **A change that most regions share is taken for fading.** A lasting step of 30% at frame 55 gave no rise, and nor did a decay from frame 0. A ramp of 40% from frame 30 gave three false rises, in about frames 9 to 23, before it began.
- **A region that's raised for 60 of the 100 frames shows no rise,** unless `rest_frames` is set.
- **One lasting pixel can cost a region all of its others.** A region of 100 pixels had 99 fade out of use, and its early response of 20% wasn't found. Should a region that's left with so few be warned of?
- **Overlapping trials pass by chance far more often than one time in a hundred.** Of 400 busy regions that ignore the stimulus, 94 were `up` or `down` with ten trials of 20 frames, two frames apart. With the trials well apart, 2 were.
- **A rise can span any number of skipped frames.** With frames 40 to 59 skipped, high points in just frames 38, 39 and 60 made one rise of 23 frames.
- **Other files of several planes or places are read as consecutive frames.** That happened, without noise, to an OME hyperstack that was cut short, and to a file described only as `{"shape": [20, 10, 1, 1], "axes": "TZYX"}`. It also happened to an OME-TIFF with two images of 100 frames each, as from two stage positions, which README.md doesn't mention. The step between those was fitted as fading.

## 2027-01-08, at bff8400
The code hasn't changed since the review above, so I looked where that one didn't. I tried flats, darks and leakage, closed shutters, strobes, lamp flicker, regions that are hidden for a time, and cells that saturate in part. Beyond what's listed below, these held:
- 5,000 drawn recordings with ties, gaps and settings at the ends of their ranges, and 10,000 with a damaged TIFF, gave no panic.
- 300 recordings, down to one pixel wide, gave the same results in mixed byte orders, depths and shuffled strips. So did the sample under Valgrind, which has no AVX-512.
- Odd folder names, umasks, a limit on file size, and settings with a byte order mark or a repeated key were handled well.
- 65,535 regions scattered over 2048 x 2048 took under 4 s. Stacks of 8192 x 8192 and over 4 GB took 9 s and 4.4 GB.

I had no file from a real microscope either. Below, counts are above an offset of 100, `saturation` is 4095, `min_reference` is 60, `electrons_per_count` and `read_noise` are 2, and fading is fitted. The light is even and there's no noise, unless it says otherwise.

### Bugs, worst first
**4. If the shutter opens after the camera starts, quick fading becomes a rise in every region, or hides a real one.**
- Input: 200 frames of three silent regions. Frames 0 to 29 are dark, and are skipped. From frame 30 the signal loses a quick part of 30%, with a time constant of 5 frames. Run this as for bug 1:

      import math, filming
      lit = lambda at, quick: 0 if at < 30 else 1000 * (1 - quick + quick * math.exp((30 - at) / 5))
      film = lambda quick: [[round(100 + lit(at, quick))] * 60 for at in range(200)]
      camera = {"saturation": 4095, "electrons_per_count": 2, "read_noise": 2}
      settings = {"min_reference": 60, "signal": camera, "reference": camera}
      settings["skip_frames"] = [{"first": 0, "last": 29}]
      flats = {"signal": ("H", [2100] * 60), "reference": ("H", [2100] * 60)}
      filming.analyze([1, 2, 3] * 20, {"signal": film(0.3), "reference": film(0)}, settings, flats)
      print(open("out/summary.txt").read(), open("out/rises.csv").read())

- Right answer: no rise, as it gives with the dark frames cut out of the files. The part's size and time constant are within README.md's limits, and all of it is in kept frames, so NOTES.md's rules 4 and 8 apply. README.md also says that what "dies away from the first kept frame is taken as fading".
- It listed a rise of 43% in frames 30 to 44 for each region, with no warning, and said that fading was fitted with a factor of 1.000. With the quick part in the reference instead, it lost region 1's real rise of 20% in frames 32 to 35. With camera noise, each happened in 100 of 100 seeds.
- If the dark frames aren't skipped, the false rises are the same, and it only warns that 30 frames have no usable pixels. With 10 dark frames there's no false rise, but every ratio is 2.9 where 1 is true.

**5. A cell that saturates in part has one response listed as two, or as none, with no warning.**
- Input: 100 frames. Region 1 has 27 pixels of cell, with 2,800 counts in each color, and 3 of the silent tissue around it, with 1,000. Two other regions are silent. The cell's signal is multiplied by 1 + exp(−((frame − 45) / 6)²), so it doubles once, and saturates in frames 40 to 50.
- Right answer: one rise, by NOTES.md's rule 5, as it gives with a quarter of the light. Failing that, a warning: `pixels_used` goes from 30 to 3 and back just where one rise ends and the other starts, and README.md promises a warning for "each rise that a change in `pixels_used` could explain".
- It listed two rises of 35%, in frames 35 to 39 and 51 to 56. If the signal simply doubles in frames 40 to 49, it lists none. README.md allows that a shift of pixels can hide "a small rise", but this one is 96%. With camera noise, each happened in 50 of 50 seeds. None of these gave a warning.

**6. With leakage, the slide's color changes the ratios.**
- Input: a row of 21 one-pixel regions, at x from 0 to 1, with 2,000 counts of each marker. The lamps and leakages are the sample's: 1 − (x − 0.35)² and 0.0625 for the signal, and 1 − (x − 0.65)² and 0.125 for the reference. Both flats are of one even slide under both lamps, so its light leaks just as the fish's does.
- Right answer: a ratio of 1 everywhere, as it gives with no leakage. NOTES.md says that "a slide's color doesn't change the ratios", and README.md asks only for "an even slide".
- From one end of the row to the other, the ratios ran from 1.08 to 0.93 if the slide had 2,000 counts of each color. With 3,000 of signal and 300 of reference, they ran from 1.29 to 0.81. There was no warning. The error is steady, so it spoils ratios and pictures, but made no rise.

### For the owner to decide
The documents allow each of these, or don't say. None gave a warning.
- **Regions that fade at different rates lose rises, or gain them.** Brighter light bleaches faster, but all regions share one correction, and README.md doesn't list that among its limits. I lit seven silent regions from 100% down to 40%, and faded each reference by exp(−frame × light / 200), over 100 frames with camera noise. With `rest_frames` at 50, 26 of 30 seeds had false rises. Without it, a rise of 20% in the dimmest, in frames 80 to 84, was lost in all 30.
- **A weak, long response is listed several times.** One that stayed 4.5 standard deviations above rest for 200 of 2,000 frames, with camera noise, gave 1 to 6 rises, and just one in 2 of 30 seeds. That follows README.md's rule, but anyone who counts rises would be misled.
- **A steady drift gets a verdict.** One of three regions climbed by 90% over 300 frames with camera noise, ignoring five stimuli of 30 frames before and 30 after. It was `up`, with a `p` of 1e-9.
- **A margin that's unlit in just one color scales every ratio.** Aligning the colors can leave one. With 10% of the reference's flat unlit, a region far from the margin had a ratio of 1.11 in place of 1.
- **A blank signal frame counts as a measurement.** A frame of zeros, as from a camera that dropped one, gave a ratio of −0.1 with an uncertainty of 0.0007. It was in a trial's baseline, and turned a response of 20% into 26%.
- **Two or three dark frames give a poor read noise for a quiet camera.** With 0.4 to 1.5 counts of it, and little shot noise, the stated uncertainty was 0.84 to 1.7 times a trace's real scatter.
