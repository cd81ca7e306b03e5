// Which segments are open to which. Segments are numbered in the order that they grew. A section is
// all the segments that liquid can pass between, and it goes by the number of its oldest one.
part dyes

pub data Join { a: Size, b: Size }

// A segment's inlet is the one that it grew from. It has none if it's a grain's skin, or if it has
// been pinched.
pub type Plumbing {
  pub readonly inlets: List<Size?> = [],
  pub readonly joins: List<Join> = [],
  pub readonly sections: List<Size> = [],
}
  claim @sections.size == @inlets.size
  claim every segment, inlet in @inlets {
    if inlet is some(from) { from < segment }
  }
  claim every join in @joins { join.a < @inlets.size and join.b < @inlets.size }
  claim every segment, section in @sections { section <= segment and @sections[section] == section }
  // Segments that are open to each other are in the same section.
  claim is_evenly_dyed(@inlets, @joins, @sections)
  // No others are. If dye has spread through every opening, a section is all of one color.
  claim every dye: List<Size> {
    if is_evenly_dyed(@inlets, @joins, dye) {
      every segment, section in @sections { dye[segment] == dye[section] }
    }
  }

// Whether `dye` gives each segment a color that's the same on both sides of every opening.
pub spec fn is_evenly_dyed(inlets: [Size?], joins: [Join], dye: [Size]) -> Bool {
  dye.size >= inlets.size
    and (every segment, inlet in inlets {
      if inlet is some(from) { dye.get(from) == dye.get(segment) }
    })
    and (every join in joins { dye.get(join.a) == dye.get(join.b) })
}

// Whether `dye` shows that there's no way around a segment's inlet. With that inlet closed it has
// spread through every other opening, and yet the two sides differ.
pub spec fn Plumbing.is_parted_by(self, segment: Size, dye: [Size]) -> Bool {
  is_evenly_dyed(@inlets.with_item_at(segment, none), @joins, dye)
    and if @inlets[segment] is some(from) { dye.get(from) != dye.get(segment) }
}

pub spec fn Plumbing.has_no_way_around(self, segment: Size) -> Bool {
  any dye: List<Size> { @is_parted_by(segment, dye) }
}

// Whether closing any one inlet would part its two sides.
pub spec fn Plumbing.has_no_loops(self) -> Bool {
  every segment in 0..@inlets.size { @has_no_way_around(segment) }
}

pub fn Plumbing.new() -> Plumbing { Plumbing {} }

pub fn Plumbing.add_segment(edit self, inlet: Size?) {
  require if inlet is some(from) { from < @inlets.size }
  claim if (old self).has_no_loops() { @has_no_loops() }

  @sections.push(if inlet is some(from) { @sections[from] } else { @sections.size })
  @inlets.push(inlet)
  proof if (old self).has_no_loops() { growth_makes_no_loop(old self, inlet, self) }
}

pub fn Plumbing.join(edit self, a: Size, b: Size) {
  require a < @inlets.size and b < @inlets.size
  claim if (old self).has_no_loops() and old @sections[a] != old @sections[b] { @has_no_loops() }

  (older, newer) = (min(@sections[a], @sections[b]), max(@sections[a], @sections[b]))
  @sections = @sections.map(section => if section == newer { older } else { section })
  @joins.push(Join { a, b })
  proof if (old self).has_no_loops() and older != newer {
    a_join_of_strangers_makes_no_loop(old self, a, b, self)
  }
}

// Closes a segment's inlet, and works out the sections afresh from the openings that are left.
pub fn Plumbing.pinch(edit self, pinched: Size) {
  require pinched < @inlets.size
  claim @inlets == (old @inlets).with_item_at(pinched, none) and @joins == old @joins
  claim every segment, section in @sections { (old @sections)[segment] == (old @sections)[section] }
  claim every segment, section in old @sections {
    section == old @sections[pinched] or @sections[segment] == section
  }

  var rebuilt = Plumbing()
  for segment, inlet in @inlets {
    rebuilt.add_segment(if segment == pinched { none } else { inlet })
  }

  for join in @joins { rebuilt.join(join.a, join.b) }
  self = rebuilt
  proof a_pinch_spares_other_sections(old self, pinched, self)
}

// For each segment, the segments that it opens into.
pub fn Plumbing.neighbors(self) -> List<List<Size>> {
  var neighbors = List.filled(@inlets.size, List<Size>())
  for segment, inlet in @inlets {
    from = inlet else continue
    neighbors[segment].push(from)
    neighbors[from].push(segment)
  }

  for join in @joins {
    neighbors[join.a].push(join.b)
    neighbors[join.b].push(join.a)
  }

  neighbors
}
