// Adds up every region of some frames, a band at a time.
import ./ratios { BandCalibration, Optics }
import ./regions { Patch, Progress, Regions }
import ./tally { Batch, RawBands, Tally, View, lanes }
import ./traces { Block, Frames }

// `found` is the plain version: a tally for each region, with no slots. The real ones are in
// `slots` while they're unfinished, and then in the block.
type Tallies {
  slots: List<Tally>,
  block: Block,
  batch: Batch,
  found: ProofOnly<List<Tally>>,
  progress: ProofOnly<Progress>,
}

spec fn Tallies.are_sound(self) -> Bool {
  all = @block.regions.value
  @progress.fits(all)
    and @found.size == all.size
    and (every region, found in @found {
      seen = @progress.seen[region]
      slot = @progress.slots[region]
      0 <= seen <= all[region].area
        and all[region].area > 0
        and (every k in 0..lanes { found.total(k) == seen })
        and (seen > 0 or identical(found, Tally.new()))
        and (seen < all[region].area or @block.has(region, found))
        and (not @progress.holds(region, slot, all)
          or (slot < @slots.size and identical(@slots[slot], found)))
    })
    and every slot, held in @slots {
      identical(held, Tally.new())
        or any region in 0..all.size { @progress.holds(region, slot, all) }
    }
}

inline fn Tallies.add(
  edit self,
  patch: Patch,
  raw: RawBands,
  calibration: BandCalibration,
  optics: Optics,
  left_out: [Bool],
) {
  proved require @are_sound() and @progress.allows(patch, @block.regions)

  spec view = View { raw, calibration, optics, left_out }
  claim @are_sound() and (old @progress).after(patch, @block.regions) == @progress
  claim view.adds((old @found)[patch.region], patch.pixels, @found[patch.region])
  claim every other, found in @found {
    other == patch.region or identical(found, (old @found)[other])
  }

  prove if patch.slot < @slots.size { identical(@slots[patch.slot], @found[patch.region]) }
  edit held = @slots[patch.slot]
  held.add(patch.pixels, raw, calibration, optics, left_out, edit @batch)
  @found = proof_only(@found.with_item_at(patch.region, held))
  @progress = proof_only(@progress.after(patch, @block.regions) else @progress)
  if patch.is_last {
    @block.put(patch.region, held)
    held = Tally.new()
  }
}

pub type Adder {
  pub readonly marked: read Regions,
  pub readonly bands_done: Size,
  tallies: Tallies,
}
  claim @tallies.are_sound() and @tallies.block.regions.value == @marked.all.value
  claim @bands_done <= @marked.bands.size
  claim Progress.after_bands(@marked.bands[..@bands_done], @marked.all) == @tallies.progress

// Each region's tally so far.
pub spec fn Adder.found(self) -> [Tally] { @tallies.found }
pub spec fn Adder.frames(self) -> Frames { @tallies.block.frames }

pub fn Adder.new(marked: Regions, frames: Frames) -> Adder {
  claim result.bands_done == 0 and identical(result.marked, marked) and result.frames() == frames
  claim every found in result.found() { identical(found, Tally.new()) }

  tallies = Tallies {
    slots: List.filled(marked.slot_count, Tally.new()),
    block: Block.new(frames, marked.all),
    batch: Batch.new(),
    found: proof_only(marked.all.value.map(_ => Tally.new())),
    progress: proof_only(Progress.new(marked.all)),
  }

  Adder { marked, bands_done: 0, tallies }
}

// Whether each region has been given its pixels in one more band.
pub spec fn Adder.follows(self, before: Adder, view: View) -> Bool {
  next = before.marked.bands.get(before.bands_done) else return false
  identical(@marked, before.marked)
    and @bands_done == before.bands_done + 1
    and @found().size == before.found().size
    and every region, found in @found() {
      view.adds(before.found()[region], regions.pixels_of(next.patches, region), found)
    }
}

// Adds the next band.
pub fn Adder.add(
  edit self,
  raw: RawBands,
  calibration: BandCalibration,
  optics: Optics,
  left_out: [Bool],
) {
  require @bands_done < @marked.bands.size

  spec view = View { raw, calibration, optics, left_out }
  claim @follows(old self, view) and @frames() == (old self).frames()

  patches = @marked.bands[@bands_done].patches[..]
  spec all = @marked.all.value
  spec before = @tallies
  proof regions.allow_first_bands(@marked.bands, all, @bands_done + 1)
  for at, patch in patches {
    invariant @tallies.are_sound()
      and @tallies.block.regions.value == all
      and @tallies.block.frames == before.block.frames
    invariant before.progress.after_patches(patches[..at], all) == @tallies.progress
    invariant every region, found in @tallies.found {
      view.adds(before.found[region], regions.pixels_of(patches[..at], region), found)
    }

    if patches.get(at + 1) is some(next) {
      next.pixels.prefetch(0)
      @tallies.slots.prefetch(next.slot)
    }

    spec so_far = @tallies.found[patch.region]
    proof before.progress.allows_first_patches(patches, all, at + 1)
    @tallies.add(patch, raw, calibration, optics, left_out)
    proof view.adds_in_turn(
      before.found[patch.region],
      regions.pixels_of(patches[..at], patch.region),
      so_far,
      patch.pixels,
      @tallies.found[patch.region],
    )
  }

  @bands_done += 1
}

pub fn Adder.finish(take self) -> Block {
  require @bands_done == @marked.bands.size

  claim result.frames == (old self).frames() and result.regions.value == (old self).marked.all.value
  claim every region, found in (old self).found() { result.has(region, found) }

  @tallies.block
}
