// Why a jar that isn't full has clear sand. Start at any grain in the emptiest tier, and step aside
// from it. If another grain is in the way, step aside from that one, and so on. The tier has too
// few grains for that to reach the glass in both directions.
part of drops

// The most that a step aside, and a step on to the next grain, can cover once they're rounded.
const longest_step = 4.11
const longest_hop = 8.12

spec fn Drops.is_free(self, spot: Spot) -> Bool {
  spot.x.abs() <= @reach() and every taken in @spots { spot.is_clear_of(taken) }
}

spec fn Spot.aside(self, is_rightward: Bool) -> Spot {
  Spot { ..self, x: if is_rightward { @x + sidestep } else { @x - sidestep } }
}

spec fn Spot.is_beyond(self, other: Spot, is_rightward: Bool) -> Bool {
  @tier == other.tier and if is_rightward { @x > other.x } else { @x < other.x }
}

// Whether there's room to step past every grain that's on one side of `from`.
spec fn Drops.has_room_beyond(self, from: Spot, is_rightward: Bool, grains: Size) -> Bool {
  start = if is_rightward { F64(from.x) } else { -F64(from.x) }
  start + longest_step + F64(grains) * longest_hop <= F64(@reach())
}

proof fn a_hop_leaves_room(drops: Drops, from: Spot, to: Spot, is_rightward: Bool, grains: Size) {
  require from.x.abs() <= drops.reach() and to.x.abs() <= drops.reach() and 1 <= grains <= 20
  require drops.has_room_beyond(from, is_rightward, grains)
  require not from.aside(is_rightward).is_clear_of(to)
  claim drops.has_room_beyond(to, is_rightward, grains - 1)

  prove from.x.abs() <= 62 and to.x.abs() <= 62

  // The hop is a sidestep, and then less than the room that a grain needs.
  prove (F64(to.x) - F64(from.x)).abs() <= 8.11 by { cases is_rightward }
}

proof fn a_walk_finds_sand(drops: Drops, from: Size, is_rightward: Bool, grains: Size) {
  require from < drops.spots.size and grains <= 20
  require drops.spots.count(spot => spot.is_beyond(drops.spots[from], is_rightward)) <= grains
  require drops.has_room_beyond(drops.spots[from], is_rightward, grains)
  claim any taken in drops.spots { drops.is_free(taken.aside(is_rightward)) }
  decreases grains

  spec start = drops.spots[from]
  spec step = start.aside(is_rightward)
  prove step.x.abs() <= drops.reach() by { cases is_rightward }
  if drops.spots.find_where(taken => not step.is_clear_of(taken)) is some(next) {
    spec blocker = drops.spots[next]
    prove blocker.is_beyond(start, is_rightward) by { cases is_rightward }
    prove drops.spots.count(spot => spot.is_beyond(blocker, is_rightward))
      < drops.spots.count(spot => spot.is_beyond(start, is_rightward))
    a_hop_leaves_room(drops, start, blocker, is_rightward, grains)
    a_walk_finds_sand(drops, next, is_rightward, grains - 1)
  } else {
    prove drops.is_free(step)
  }
}

proof fn a_sparse_tier_has_sand(drops: Drops, tier: Tier, x: F32) {
  require x.abs() <= drops.reach()
  require drops.spots.count(spot => spot.tier == tier) * jar.tier_count < drops.capacity()
  claim drops.is_free(Spot { x, tier }) or any taken in drops.spots {
    drops.is_free(taken.aside(false)) or drops.is_free(taken.aside(true))
  }

  if drops.spots.find_where(spot => spot.tier == tier) is some(from) {
    spec start = drops.spots[from]
    spec left = drops.spots.count(spot => spot.is_beyond(start, false))
    spec right = drops.spots.count(spot => spot.is_beyond(start, true))
    prove left + right < drops.spots.count(spot => spot.tier == tier)
    prove drops.capacity() <= 40
    prove F64(drops.capacity()) <= F64(drops.jar.half_width) * 0.6001
    prove drops.has_room_beyond(start, false, left) or drops.has_room_beyond(start, true, right)
    if drops.has_room_beyond(start, false, left) {
      a_walk_finds_sand(drops, from, false, left)
    } else {
      a_walk_finds_sand(drops, from, true, right)
    }
  }
}

proof fn an_unfilled_jar_has_sand(drops: Drops, x: F32) {
  require x.abs() <= drops.reach() and drops.count() < drops.capacity()
  claim (any tier in 0..jar.tier_count { drops.is_free(Spot { x, tier }) })
    or any taken in drops.spots {
      drops.is_free(taken.aside(false)) or drops.is_free(taken.aside(true))
    }

  spec front = drops.spots.count(spot => spot.tier == 0)
  spec middle = drops.spots.count(spot => spot.tier == 1)
  spec back = drops.spots.count(spot => spot.tier == 2)
  prove front + middle + back == drops.spots.size
  a_sparse_tier_has_sand(
    drops,
    if front <= min(middle, back) { 0 } else if middle <= back { 1 } else { 2 },
    x,
  )
}
