// The jar and everything in it, as time passes.
import shading { Vec2, mix, saturate }
import ./drops { Drops }
import ./effects { Effect }
import ./jar { Jar }
import ./minerals { Mineral }
import ./salt { Measures }
import ./sizes { GrainSize }
import ./solutions { Solution }
import ./tubes { Tubes }

const tick_seconds: F32 = 1 / F32(tubes.ticks_per_second)
const ticks_between_sprinkles = 11 * tubes.ticks_per_second

const sprinkled: List<Mineral> = [
  :copper, :nickel, :iron, :iron, :copper, :nickel, :nickel, :cobalt, :calcium, :iron,
]

// These run from 0 to 1, and follow a segment smoothly. `strain` is how near it is to bursting, and
// `pallor` is how far it has faded since it was cut off.
pub data Appearance { strain: F32 = 0, pallor: F32 = 0 }

// A grain that a person dropped, with its Drop's serial.
pub data Sample { serial: Size, mineral: Mineral, size: GrainSize, measures: Measures }

// Grains don't land in the order that they were dropped, so `serials` has the one for each tower.
// `unspent` is the time since the garden's last tick.
pub type World {
  pub readonly tubes: Tubes,
  pub readonly drops: Drops,
  pub readonly samples: List<Sample> = [],
  serials: List<Size> = [],
  pub is_sprinkling: Bool = false,
  pub readonly effects: List<Effect> = [],
  pub readonly appearances: List<Appearance> = [],
  pub readonly time: F64 = 0.0,
  unspent: F32 = 0,
}
  // Every grain that has been dropped is sinking or has been planted, with all of its salt.
  claim @drops.landed_count() == @tubes.garden.salt.grains.size
  claim @drops.landed_salt() == @tubes.garden.salt.total()
  // Nothing that happens in the jar takes salt back out of a wall, or changes a grain's total.
  claim every method { @tubes.garden.salt.follows(old @tubes.garden.salt) }
  // A sample and its tower have the salt of the grain that was dropped.
  claim @serials.size == @tubes.heights.size
  claim every sample in @samples { @drops.totals.get(sample.serial) == sample.measures }
  claim every tower, serial in @serials {
    @drops.totals.get(serial) == @tubes.garden.salt.grains[tower].total
  }
  // Only a person's drop adds a sample, and no sample's height ever falls.
  claim every method except [drop] { @samples == old @samples }
  claim every method {
    every sample in old @samples {
      sample.height(@serials, @tubes) >= sample.height(old @serials, old @tubes)
    }
  }

pub fn World.new(glass: Jar, seed: Int, solution: Solution = :normal) -> World {
  World { tubes: Tubes(glass, seed, solution), drops: Drops(glass, seed) }
}

// A jar whose first few grains have just been let go.
pub fn World.sown(glass: Jar, seed: Int, solution: Solution = :normal) -> World {
  var world = World(glass, seed, solution)
  for _ in 0..max(world.drops.capacity() / 6, 3) { world.sprinkle() }
  world.is_sprinkling = true
  world
}

// A garden that's under way, so that the first picture has something to show.
pub fn World.started(glass: Jar, seed: Int) -> World {
  var world = World.sown(glass, seed)
  for _ in 0..ticks_between_sprinkles * 2 { world.step(tick_seconds) }
  world
}

// Returns false if the jar is full.
pub fn World.drop(edit self, mineral: Mineral, x: F32, size: GrainSize = :by_chance) -> Bool {
  claim @samples.size == old @samples.size + Int(result)
  claim @samples[..old @samples.size] == old @samples

  if not @drops.add(mineral, x, size) { return false }
  drop = @drops.falling[@drops.falling.size - 1]
  @samples.push(Sample { serial: drop.serial, mineral, size, measures: drop.total })
  true
}

// A sample has no tower while it's sinking.
pub fn World.tower_of(self, sample: Size) -> Size? { @serials.find(@samples[sample].serial) }

// The jar's own grains aren't samples.
pub fn World.sample_of(self, tower: Size) -> Size? {
  @samples.find_where(sample => sample.serial == @serials[tower])
}

pub spec fn World.height_of(self, sample: Size) -> Int { @samples[sample].height(@serials, @tubes) }

spec fn Sample.height(self, serials: [Size], grown: Tubes) -> Int {
  if serials.find(@serial) is some(tower) { grown.heights[tower] } else { 0 }
}

pub fn World.prick(edit self, segment: Size, from: Vec2) { @tubes.prick(segment, from) }

pub fn World.pinch(edit self, segment: Size) { @tubes.pinch(segment) }

pub fn World.stir(edit self, segment: Size) { @tubes.stir(segment) }

// Sprinkling stops when the jar is half full, which leaves the rest for people's own grains.
fn World.is_half_full(self) -> Bool { @drops.count() * 2 >= @drops.capacity() }

fn World.sprinkle(edit self) {
  if not @is_half_full() { @drops.sprinkle(sprinkled[@drops.count() % sprinkled.size]) }
}

// How long it is since anything grew, or 0 if there are grains still to come.
pub fn World.seconds_at_rest(self) -> F32 {
  expects_grains = not @drops.falling.is_empty() or (@is_sprinkling and not @is_half_full())
  if expects_grains or @tubes.shapes.is_empty() { 0 } else { @age_of(@tubes.shapes.size - 1) }
}

// How many seconds ago a segment formed.
pub fn World.age_of(self, segment: Size) -> F32 {
  F32(@tubes.garden.now - @tubes.garden.walls[segment].formed_at) * tick_seconds + @unspent
}

// How far the specks have got from one segment to the next, from 0 to 1.
pub fn World.hop_progress(self) -> F32 {
  (F32(@tubes.garden.now % tubes.ticks_per_hop) + @unspent / tick_seconds)
    / F32(tubes.ticks_per_hop)
}

// A long frame is taken in parts, so that nothing moves by more than a tick at once.
pub fn World.step(edit self, seconds: F32) {
  parts = (seconds / tick_seconds).ceil().to_int_clamped()
  for _ in 0..parts { @advance(seconds / F32(parts)) }
  @ease_appearances(seconds)
}

fn World.advance(edit self, seconds: F32) {
  @time += seconds
  for drop in @drops.step(seconds) {
    @tubes.plant(drop.mineral, drop.spot.x, drop.spot.tier, drop.total)
    @serials.push(drop.serial)
  }

  @unspent += seconds
  while @unspent >= tick_seconds {
    @unspent -= tick_seconds
    @tubes.tick()
    if @is_sprinkling and @tubes.garden.now % ticks_between_sprinkles == 0 { @sprinkle() }
  }

  @age_effects(seconds)
}

fn World.age_effects(edit self, seconds: F32) {
  for edit effect in @effects { effect.age += seconds }
  @effects.retain(effect => not effect.is_over())
  for event in @tubes.take_events() { @effects.push(Effect.of(event, @tubes)) }
}

fn World.ease_appearances(edit self, seconds: F32) {
  garden = @tubes.garden
  count = garden.walls.size
  cut_off = List.filled_by(
    count,
    section => garden.section_of(section) == section and garden.is_cut_off(section),
  )
  @appearances.grow_by(count - @appearances.size, Appearance {})
  for segment, edit appearance in @appearances {
    strain = F32(garden.pressure_at(segment)) / F32(garden.strength_at(segment) + 1)
    appearance.strain = mix(appearance.strain, min(strain, 1), min(seconds * 16, 1))
    fading = if cut_off[garden.section_of(segment)] { seconds } else { -seconds }
    appearance.pallor = saturate(appearance.pallor + fading)
  }
}
