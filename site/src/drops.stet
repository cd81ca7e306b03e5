// Grains on their way down to the sand.
import random { Rng }
import shading { Vec2, clamp, saturate, sin, smoothstep, vec2 }
import ./jar { Jar, Tier }
import ./minerals { Mineral }
import ./salt { Measures }
import ./shapes { Shape }
import ./sizes { GrainSize }

part clear_sand

const gravity: F32 = 160
const sinking_speed: F32 = 30
const glass_margin: F32 = 6.5

// Two grains in a tier that are any closer than this may leave each other's tubes no way out.
const room_to_grow: F32 = 4

// A grain that makes way for another settles this far from it, which allows for rounding. Their
// skins still touch, so they join.
const sidestep: F32 = room_to_grow + 0.1

pub data Spot { x: F32, tier: Tier }

fn Spot.is_clear_of(self, other: Spot) -> Bool {
  @tier != other.tier or (@x - other.x).abs() >= room_to_grow
}

// `serial` is how many grains were dropped before it, `start_x` is where it was let go, and `spot`
// is where it will land.
pub data Drop {
  serial: Size,
  mineral: Mineral,
  total: Measures,
  start_x: F32,
  spot: Spot,
  y: F32 = jar.rim_y - 4,
  speed: F32 = 0,
}

// `spots` has the place of every grain that has been dropped, whether or not it has landed, and
// `totals` has the salt that each began with.
pub type Drops {
  jar: Jar,
  pub readonly falling: List<Drop> = [],
  spots: List<Spot> = [],
  pub readonly totals: ProofOnly<List<Measures>> = proof_only([]),
  rng: Rng,
}
  claim @totals.size == @spots.size
  claim every method {
    @totals.size >= old @totals.size and @totals[..old @totals.size] == old @totals
  }
  // Only a step takes a grain out of the water.
  claim every method except [step] {
    @landed_count() == (old self).landed_count() and @landed_salt() == (old self).landed_salt()
  }
  // However they were dropped, every grain has room to grow, and lies inside the glass.
  claim every later in 0..@spots.size {
    every earlier in 0..later { @spots[later].is_clear_of(@spots[earlier]) }
  }
  claim every spot in @spots { spot.x.abs() <= @jar.half_width - glass_margin }
  // A grain sinks to the spot that it was given, which is never given up.
  claim every drop in @falling { @spots.has(drop.spot) }
  claim every drop in @falling { @totals.get(drop.serial) == drop.total }
  claim every method {
    @spots.size >= old @spots.size and @spots[..old @spots.size] == old @spots
  }

pub fn Drops.new(glass: Jar, seed: Int) -> Drops {
  Drops { jar: glass, rng: random.stream(seed, 1) }
}

pub fn Drops.count(self) -> Int { @spots.size }

pub fn Drops.sinking_salt(self) -> Int { @falling.sum(drop => drop.total) }

pub spec fn Drops.landed_count(self) -> Int { @spots.size - @falling.size }

pub spec fn Drops.landed_salt(self) -> Int { @totals.sum() - @falling.sum(drop => drop.total) }

pub fn Drops.capacity(self) -> Int { (@jar.half_width * 0.6).to_int_clamped() }

// Drops a grain above `x`, and returns false if the jar is full. It lands as far forward as it
// can, so that grains which are dropped side by side share a tier, where their tubes can meet.
pub fn Drops.add(edit self, mineral: Mineral, x: F32, size: GrainSize = :by_chance) -> Bool {
  require not x.is_nan()
  claim never panics
  claim result == (old @count() < @capacity()) and @count() == old @count() + Int(result)

  // A grain of a chosen size holds just that much, wherever it lands.
  claim if result and size.measures is some(measures) { @totals == old @totals + [measures] }

  @release(mineral, Spot { x: @within_reach(x), tier: 0 }, size)
}

// Drops a grain on one of the barer patches of sand.
pub fn Drops.sprinkle(edit self, mineral: Mineral) {
  claim never panics
  claim @count() == old @count() + Int(old @count() < @capacity())

  var choices = List<Spot>()
  for _ in 0..7 {
    invariant every spot in choices { spot.x.abs() <= @reach() }

    choices.push(Spot { x: shapes.spread(edit @rng) * @reach(), tier: @count() % jar.tier_count })
  }

  _ = @release(mineral, choices.max_by(spot => @bareness_at(spot)) else return)
}

fn spots_under(x: F32) -> List<Spot> { List.filled_by(jar.tier_count, tier => Spot { x, tier }) }

fn Drops.reach(self) -> F32 { @jar.half_width - glass_margin }

fn Drops.within_reach(self, x: F32) -> F32 { clamp(x, -@reach(), @reach()) }

// How far it is to the nearest grain in the same tier.
fn Drops.space_at(self, spot: Spot) -> F32 {
  @spots.filter(other => other.tier == spot.tier).map(other => (other.x - spot.x).abs()).min()
    else 1000
}

// The same, but a grain in another tier counts for something too, since it would hide this one.
fn Drops.bareness_at(self, spot: Spot) -> F32 {
  min(@space_at(spot), @spots.map(other => (other.x - spot.x).abs() * 2.5).min() else 1000)
}

fn Drops.release(edit self, mineral: Mineral, aim: Spot, size: GrainSize = :by_chance) -> Bool {
  if @count() >= @capacity() { return false }
  spot = @clear_spot_near(aim)
  total = size.measures else (@rng.between(50, 110) + spot.tier * 20)
  @spots.push(spot)
  @totals = proof_only(@totals + [total])
  @falling.push(Drop { serial: @spots.size - 1, mineral, total, start_x: aim.x, spot })
  true
}

// `aim` itself if it's clear, and otherwise the nearest clear sand in any tier, which is the
// frontmost if several are right under it. A jar that isn't full has too few grains in its emptiest
// tier to cover it.
fn Drops.clear_spot_near(self, aim: Spot) -> Spot {
  require not aim.x.is_nan() and @count() < @capacity()
  claim never panics
  claim result.x.abs() <= @reach() and every taken in @spots { result.is_clear_of(taken) }

  x = @within_reach(aim.x)
  var choices = [aim] + spots_under(x)
  for done, taken in @spots {
    invariant every tier in 0..jar.tier_count { choices.has(Spot { x, tier }) }
    invariant every earlier in @spots[..done] {
      choices.has(earlier.aside(false)) and choices.has(earlier.aside(true))
    }

    choices.push(Spot { ..taken, x: taken.x - sidestep })
    choices.push(Spot { ..taken, x: taken.x + sidestep })
  }

  proof an_unfilled_jar_has_sand(self, x)
  prove every tier in 0..jar.tier_count {
    if @is_free(Spot { x, tier }) { choices.any(spot => @is_free(spot)) }
  }

  prove every taken in @spots {
    if @is_free(taken.aside(false)) or @is_free(taken.aside(true)) {
      choices.any(spot => @is_free(spot))
    }
  }

  choices.retain(spot => spot.x.abs() <= @reach() and @spots.all(taken => spot.is_clear_of(taken)))
  choices.min_by(spot => (spot.x - aim.x).abs())
    else panic("no clear sand in a jar that isn't full")
}

// Lets the grains fall, and returns those that have just landed.
pub fn Drops.step(edit self, seconds: F32) -> List<Drop> {
  claim @landed_count() == (old self).landed_count() + result.size
  claim @landed_salt() == (old self).landed_salt() + result.sum(drop => drop.total)
  claim every drop in result { @totals.get(drop.serial) == drop.total }

  for edit drop in @falling {
    is_wet = drop.y > jar.surface_y
    drop.speed += (if is_wet { (sinking_speed - drop.speed) * 4 } else { gravity }) * seconds
    drop.y += drop.speed * seconds
  }

  landed = @falling.filter(drop => drop.has_landed())
  @falling.retain(drop => not drop.has_landed())
  landed
}

fn Drop.has_landed(self) -> Bool { @height() <= 0 }

fn Drop.height(self) -> F32 { shapes.resting_place(@spot.x, @spot.tier).y - @y }

// A grain flutters as it sinks, and drifts across to its spot, where it steadies.
pub fn Drop.at(self) -> Vec2 {
  still_to_drift = (@start_x - @spot.x) * smoothstep(@y + @height(), jar.surface_y, @y)
  flutter = sin(@height() * 0.2) * saturate((@y - jar.surface_y) / 20) * 0.8
  vec2(@spot.x + still_to_drift + flutter, @y)
}
