# Reviews

## 2027-01-08, at 37444c6
I ran the built program on about 11,000 drawn recordings, with strong fading, quick parts, spontaneous activity, a changing minority, regions of mixed brightness, and up to 80% of the frames skipped. I also tried the edges of `skip_frames`, `stimuli`, `rise` and `colors`, odd TIFF descriptions, links, pipes, files cut short or replaced during a run, kills, and two runs with one results folder. The largest inputs were 200,000 frames, 65,535 regions, 300 stimuli and 2,350 overlapping trials, and none took over 9 s. Nothing panicked, and no results were partial or overwritten. I had no file from a real microscope.

### Bugs, worst first
**1. Beside dim regions, fitted fading can hide a bright cell's clear rise, with no warning.**
- Input: 100 frames with camera noise and no fading. Region 1 is bright, and rises by 20% in frames 40 to 43, which is some 30 times its uncertainty. Regions 2 and 3 are silent, with ratios of about 3.5 times their uncertainty, so they aren't faint. Run this in an empty folder, with test/ on `PYTHONPATH` and the built program in `PROGRAM`:

      import random, filming
      random.seed(11)
      count = lambda light: round(100 + random.gauss(light, (light / 2 + 1) ** 0.5))
      signal = [[count(36000 if 40 <= at < 44 else 30000), count(8), count(8)] for at in range(100)]
      reference = [[count(30000), count(1000), count(1000)] for at in range(100)]
      camera = {"saturation": 65535, "electrons_per_count": 2, "read_noise": 1}
      settings = {"min_reference": 60, "signal": camera, "reference": camera}
      filming.analyze([1, 2, 3], {"signal": signal, "reference": reference}, settings)
      print(open("out/summary.txt").read())

- Right answer: a rise of region 1 in frames 40 to 43, which is what it gives with both `fading` rates set to 0. NOTES.md's rules 8 and 9 say that allowing for fading hides no clear rise, "even with camera noise". Most regions rest in every frame, so none of README.md's limits applies.
- It printed `0 rises` and `the last frame's ratios are scaled by 1.130`. Region 1's resting ratio climbs from 0.99 to 1.12. Of seeds 0 to 99, three lose the rise. A rise of 10% is lost in eight with 15 counts in place of 8, and in three with nine dim regions.

**2. Some ImageJ hyperstacks are read as consecutive frames, with no warning.**
- Input: signal.tif and reference.tif with 200 pages, which are 10 planes at each of 20 times. One region's ratio is 1.5 in the last three planes and 1 in the others, and never changes with time. The first page has either of these:
  - The description `ImageJ=\nhyperstack=true\nimages=200\nchannels=1\nslices=10\nframes=20`, with TIFF's closing NUL and no newline before it. As I remember it, that's what Bio-Formats writes in a plain TIFF, but I couldn't check.
  - Two descriptions: `ImageJ=1.54f\nimages=200\nslices=10\nframes=20\nhyperstack=true\n`, and then `{"shape": [200, 1, 1]}`.
- Right answer: exit code 1, since README.md says that an ImageJ hyperstack is refused. It is, if the first gets a last newline, or the two descriptions change places.
- It printed `200 frames, 1 region, 20 rises` for each, and exited with 0. A description that ends in `channels=2` gets through too. A stack in ImageJ's large layout, whose description ends in `images=200`, is read as 1 frame.

**3. A false rise from one saturated pixel doesn't get its warning.**
- Input: 100 frames of three silent regions of 100 pixels, evenly lit, with offsets of 100 and `saturation` 4095. Every pixel has 300 counts of signal, and 300 × exp(−frame / 250) of reference. But one pixel of region 1 is a bright speck, with 4,500 in place of that last 300, so it's saturated until frame 29.
- Right answer: no rise, or a rise with a warning. README.md says "The command warns of each rise that a change in `pixels_used` could explain", and this one is nothing else: `pixels_used` is 99 in it, and 100 after it. The program follows NOTES.md's threshold for that warning, but the threshold doesn't keep this promise.
- It listed a rise of 14% in frames 0 to 29, and gave no warning. It does much the same with camera noise, and with the true `fading` given.

### For the owner to decide
README.md or NOTES.md allows each of these, but they could mislead. None gave a warning. Unless it says otherwise, each is 100 frames of three regions, with camera noise.
- **A response can get the opposite verdict.** In one region of 20 pixels, every pixel's signal rose by half after each of five flashes, which saturated the 8 with the highest ratios. The verdict was `down`, by 42%, with a `p` of 1e-10. Only `fewest_pixels` shows it. Should a verdict get the warning that a rise does?
- **Skipping the first frames can turn a response into fading.** All regions jump by half at frame 10, and decay. That's 3 rises. With frames 0 to 9 skipped it's none, and the last frame is scaled by 2.88, where 0.78 is true. Should a fit warn if so much of its correction is in skipped frames?
- **A change that most regions share is taken for fading.** A lasting step of 30% at frame 55 gave no rise, and nor did a decay from frame 0. A ramp of 40% from frame 30 gave three false rises, in about frames 9 to 23, before it began.
- **A region that's raised for 60 of the 100 frames shows no rise,** unless `rest_frames` is set.
- **One lasting pixel can cost a region all of its others.** A region of 100 pixels had 99 fade out of use, and its early response of 20% wasn't found. Should a region that's left with so few be warned of?
- **Overlapping trials pass by chance far more often than one time in a hundred.** Of 400 busy regions that ignore the stimulus, 94 were `up` or `down` with ten trials of 20 frames, two frames apart. With the trials well apart, 2 were.
- **A rise can span any number of skipped frames.** With frames 40 to 59 skipped, high points in just frames 38, 39 and 60 made one rise of 23 frames.
- **Other files of several planes or places are read as consecutive frames.** That happened, without noise, to an OME hyperstack that was cut short, and to a file described only as `{"shape": [20, 10, 1, 1], "axes": "TZYX"}`. It also happened to an OME-TIFF with two images of 100 frames each, as from two stage positions, which README.md doesn't mention. The step between those was fitted as fading.
