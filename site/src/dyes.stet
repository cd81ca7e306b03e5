// The plumbing's longer proofs, each of which chooses a way to dye the segments. Those about loops
// take the dye that showed an inlet to be the only way through, and make one that shows the same
// after a change.
part of plumbing

proof fn is_shown_by(plumbing: Plumbing, segment: Size, dye: List<Size>) {
  require segment < plumbing.inlets.size and plumbing.is_parted_by(segment, dye)
  claim plumbing.has_no_way_around(segment)
}

proof fn growth_makes_no_loop(before: Plumbing, inlet: Size?, after: Plumbing) {
  require before.has_no_loops()
  require after.inlets == before.inlets + [inlet] and after.joins == before.joins
  claim after.has_no_loops()

  spec count = before.inlets.size

  // The new segment takes the color of the one that it grew from.
  prove every segment in 0..count { after.has_no_way_around(segment) } by {
    prove every dye: List<Size> {
      if before.is_parted_by(segment, dye) { after.has_no_way_around(segment) }
    } by {
      is_shown_by(after, segment, dye[..count] + [dye[inlet else 0]])
    }
  }

  // Its own inlet parts it from everything else.
  is_shown_by(after, count, before.sections + [count])
}

proof fn a_join_of_strangers_makes_no_loop(before: Plumbing, a: Size, b: Size, after: Plumbing) {
  require after.inlets == before.inlets and after.joins == before.joins + [Join { a, b }]
  require before.has_no_loops() and before.sections[a] != before.sections[b]
  claim after.has_no_loops()

  // The inlet isn't in both of the sections, so one can be dyed all over to match the other.
  prove every segment in 0..before.inlets.size { after.has_no_way_around(segment) } by {
    prove every dye: List<Size> {
      if before.is_parted_by(segment, dye) { after.has_no_way_around(segment) }
    } by {
      spec kept = if before.sections[segment] == before.sections[a] { a } else { b }
      spec dyed = if kept == a { b } else { a }
      is_shown_by(
        after,
        segment,
        range_list(0, before.inlets.size)
          .map(other => if before.sections[other] == before.sections[dyed] {
            dye[kept]
          } else {
            dye[other]
          }),
      )
    }
  }
}

proof fn a_pinch_spares_other_sections(before: Plumbing, pinched: Size, after: Plumbing) {
  require pinched < before.inlets.size
  require after.inlets == before.inlets.with_item_at(pinched, none) and after.joins == before.joins
  claim every segment, section in before.sections {
    section == before.sections[pinched] or after.sections[segment] == section
  }

  // The new sections, with the pinched one's parts put back together, are a dye for the old pipes.
  spec was = before.sections
  spec dye = range_list(0, was.size).map(segment => if was[segment] == was[pinched] {
    was[pinched]
  } else {
    after.sections[segment]
  })

  prove every segment, inlet in before.inlets {
    if inlet is some(from) { dye[from] == dye[segment] }
  }

  prove every join in before.joins { dye[join.a] == dye[join.b] }
  prove is_evenly_dyed(before.inlets, before.joins, dye)
  prove is_evenly_dyed(after.inlets, after.joins, was)
  prove every segment, section in was { dye[segment] == dye[section] }
  prove every segment, section in after.sections { was[segment] == was[section] }
}
