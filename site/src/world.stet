// The jar and everything in it, as time passes.
import ./jar { Jar }
import ./tubes { Tubes }

const tick_seconds: F32 = 1 / F32(tubes.ticks_per_second)

// `unspent` is the time since the garden's last tick.
pub type World { pub readonly tubes: Tubes, pub readonly time: F64 = 0.0, unspent: F32 = 0 }

pub fn World.new(glass: Jar, seed: Int) -> World { World { tubes: Tubes(glass, seed) } }

pub fn World.step(edit self, seconds: F32) {
  @time += seconds
  @unspent += seconds
  while @unspent >= tick_seconds {
    @unspent -= tick_seconds
    @tubes.tick()
  }
}
