// A pinched-off section gets no more salt from its grain.
part of garden

// Closes a segment off from the one that it grew from.
pub fn Garden.pinch(edit self, segment: Size) {
  claim @plumbing.inlets == (old @plumbing.inlets).with_item_at(segment, none)
  claim identical(@families, old @families) and identical(@salt, old @salt)
  claim if old @plumbing.inlets[segment] is some(stump) { @are_parted(segment, stump) }

  // Whatever loses its way through to a grain counts as pinched from it, and so gets no more salt.
  claim every other in 0..@walls.size {
    every id, grain in @salt.grains {
      if (old self).section_of(other) == (old self).section_of(grain.home) {
        @section_of(other) == @section_of(grain.home) or @is_pinched_from(other, id)
      }
    }
  }

  claim @differs_only_around(segment, segment, old self)

  // It's only noted if it closed something.
  spec was_open = old @plumbing.inlets[segment] is not none
  claim every tower, was in old @notes {
    @notes[tower]
      == Notes { ..was, is_pinched: was.is_pinched or (was_open and tower == @towers[segment]) }
  }

  if @plumbing.inlets[segment] is not none { @notes[@towers[segment]].is_pinched = true }
  @pressures = @plumbing.sections.map(section => @pressures[section])
  @plumbing.pinch(segment)
}

// ## For the claims alone. Nothing below runs.

// Whether two segments would be in one section but for a pinch.
spec fn Garden.are_parted(self, a: Size, b: Size) -> Bool {
  @are_related(a, b) and @section_of(a) != @section_of(b)
}

spec fn Garden.is_pinched_from(self, segment: Size, grain: Size) -> Bool {
  @are_parted(segment, @salt.grains[grain].home)
}

// How many measures of one grain's salt are dissolved in the section that a segment is part of.
spec fn Garden.salt_from(self, grain: Size, segment: Size) -> Int {
  @salt.specks.count(
    speck => speck.grain == grain and @section_of(speck.at) == @section_of(segment)
  )
}
