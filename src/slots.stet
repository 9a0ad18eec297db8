// Shares a few slots among the regions, each of which has one from its first patch to its last.
part of regions

// How many of each region's pixels have been added up so far, and in which slot.
pub spec data Progress { seen: List<Int>, slots: List<Size>, slot_count: Int }

pub spec fn Progress.new(regions: [Region]) -> Progress {
  Progress { seen: regions.map(_ => 0), slots: regions.map(_ => Size(0)), slot_count: 0 }
}

pub spec fn Progress.fits(self, regions: [Region]) -> Bool {
  @seen.size == regions.size and @slots.size == regions.size
}

// Whether a region is partly added up, in this slot.
pub spec fn Progress.holds(self, region: Int, slot: Int, regions: [Region]) -> Bool {
  @fits(regions)
    and 0 <= region < regions.size
    and 0 < @seen[region] < regions[region].area
    and @slots[region] == slot
}

pub spec fn Progress.is_finished(self, regions: [Region]) -> Bool {
  @fits(regions) and every at, region in regions { @seen[at] == region.area }
}

// A region keeps its slot, which no other holds, until the patch that completes its area.
pub spec fn Progress.allows(self, patch: Patch, regions: [Region]) -> Bool {
  @fits(regions)
    and patch.region < regions.size
    and patch.pixels.size > 0
    and @seen[patch.region] + patch.pixels.size <= regions[patch.region].area
    and patch.is_last == (@seen[patch.region] + patch.pixels.size == regions[patch.region].area)
    and (@seen[patch.region] == 0 or @holds(patch.region, patch.slot, regions))
    and every other in 0..regions.size {
      other == patch.region or not @holds(other, patch.slot, regions)
    }
}

// These return none if a patch isn't allowed.
pub spec fn Progress.after(self, patch: Patch, regions: [Region]) -> Progress? {
  if not @allows(patch, regions) { return none }
  Progress {
    seen: @seen.with_item_at(patch.region, @seen[patch.region] + patch.pixels.size),
    slots: @slots.with_item_at(patch.region, patch.slot),
    slot_count: max(@slot_count, patch.slot + 1),
  }
}

pub spec fn Progress.after_patches(self, patches: [Patch], regions: [Region]) -> Progress? {
  last = patches.last() else return self
  (try @after_patches(patches[..patches.size - 1], regions)).after(last, regions)
}

pub spec fn Progress.after_bands(marked: [MarkedBand], regions: [Region]) -> Progress? {
  last = marked.last() else return Progress.new(regions)
  (try Progress.after_bands(marked[..marked.size - 1], regions)).after_patches(
    last.patches, regions,
  )
}

pub proof fn Progress.allows_first_patches(self, patches: [Patch], regions: [Region], size: Int) {
  require @after_patches(patches, regions) is not none, 0 <= size <= patches.size

  claim @after_patches(patches[..size], regions) is not none

  if size < patches.size {
    @allows_first_patches(patches[..patches.size - 1], regions, size)
  }
}

pub proof fn allow_first_bands(marked: [MarkedBand], regions: [Region], size: Int) {
  require Progress.after_bands(marked, regions) is not none, 0 <= size <= marked.size

  claim Progress.after_bands(marked[..size], regions) is not none

  if size < marked.size { allow_first_bands(marked[..marked.size - 1], regions, size) }
}

type Slots { seen: List<Int>, slots: List<Size>, count: Size = 0, free: List<Size> = [] }

spec fn Slots.progress(self) -> Progress {
  Progress { seen: @seen, slots: @slots, slot_count: @count }
}

spec fn Slots.are_sound(self, regions: [Region]) -> Bool {
  progress = @progress()
  progress.fits(regions)
    and (every seen in @seen { seen >= 0 })
    and (every at, slot in @free {
      slot < @count and every earlier in 0..at { @free[earlier] != slot }
    })
    and every region, slot in @slots {
      if progress.holds(region, slot, regions) {
        slot < @count
          and (every free in @free { free != slot })
          and every other in 0..regions.size {
            other == region or not progress.holds(other, slot, regions)
          }
      }
    }
}

inline fn Slots.assign(edit self, edit patch: Patch, regions: [Region]) {
  proved require @are_sound(regions) and patch.region < regions.size and patch.pixels.size > 0
  proved require @seen[patch.region] + patch.pixels.size <= regions[patch.region].area
  claim @are_sound(regions) and (old self).progress().after(patch, regions) == @progress()

  if @seen[patch.region] == 0 { @slots[patch.region] = @free.pop() else @count }
  @seen[patch.region] += patch.pixels.size
  patch.slot = @slots[patch.region]
  patch.is_last = @seen[patch.region] == regions[patch.region].area
  @count = max(@count, patch.slot + 1)
  if patch.is_last { @free.push(patch.slot) }
}

fn Slots.assign_band(edit self, edit marked: MarkedBand, regions: [Region]) {
  proved require @are_sound(regions) and marked.is_within(regions)
  proved require every at, region in regions {
    @seen[at] + pixels_of(marked.patches, at).size <= region.area
  }

  claim @are_sound(regions) and marked.is_like(old marked)
  claim (old self).progress().after_patches(marked.patches, regions) == @progress()
  claim every at, seen in @seen {
    seen == (old @seen)[at] + pixels_of((old marked).patches, at).size
  }

  for done in 0..marked.patches.size {
    invariant (old self).progress().after_patches(marked.patches[..done], regions) == @progress()
    invariant every at, seen in @seen {
      seen == (old @seen)[at] + pixels_of((old marked).patches[..done], at).size
    }

    @assign(edit marked.patches[done], regions)
  }
}

// Returns how many slots it took.
fn assign_slots(edit marked: [MarkedBand], regions: [Region]) -> Size {
  proved require every each_band in marked { each_band.is_within(regions) }
  proved require every at, region in regions { area_in(marked, at) == region.area }
  claim every at, each_band in marked { each_band.is_like((old marked)[at]) }
  claim Progress.after_bands(marked, regions) is some(progress)
    and progress.slot_count == result
    and progress.is_finished(regions)

  var slots = Slots {
    seen: List.filled(regions.size, 0),
    slots: List.filled(regions.size, Size(0)),
  }

  for done in 0..marked.size {
    invariant Progress.after_bands(marked[..done], regions) == slots.progress()
    invariant every at, seen in slots.seen { seen == area_in((old marked)[..done], at) }

    slots.assign_band(edit marked[done], regions)
  }

  slots.count
}

spec fn MarkedBand.is_within(self, regions: [Region]) -> Bool {
  every patch in @patches { patch.region < regions.size and patch.pixels.size > 0 }
}

spec fn area_in(marked: [MarkedBand], region: Int) -> Int {
  marked.sum(each_band => pixels_of(each_band.patches, region).size)
}

proof fn cover_each_area(marked: [MarkedBand], labels: [u16], regions: [Region]) {
  require divide(marked, labels, regions)

  claim every at, region in regions { area_in(marked, at) == labels.count_of(region.label) }

  prove every done in 0..marked.size + 1 {
    every at, region in regions {
      area_in(marked[..done], at)
        == labels[..min(done * band_pixels, labels.size)].count_of(region.label)
    }
  }
}

// Whether they differ only in their slots.
spec fn MarkedBand.is_like(self, other: MarkedBand) -> Bool {
  @band == other.band and @patches.size == other.patches.size and every at, patch in @patches {
    patch.region == other.patches[at].region and patch.pixels == other.patches[at].pixels
  }
}

proof fn MarkedBand.has_same_pixels(self, other: MarkedBand) {
  require @is_like(other)

  claim every region: Size {
    pixels_of(@patches, region) == pixels_of(other.patches, region)
  }

  prove every at in 0..@patches.size + 1 {
    every region: Size {
      pixels_of(@patches[..at], region) == pixels_of(other.patches[..at], region)
    }
  }
}
