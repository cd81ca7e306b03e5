// Keeps a jar that's only being watched from standing still. Some time after the garden has
// finished, the lamp goes down, and it comes up on a new one. A garden that anyone has touched,
// zoomed or paused is left alone.
import shading { saturate }
import ./world { World }

const seconds_to_admire: F32 = 25
const seconds_to_dim: F32 = 1.5

// `lamp` is 1 when it's fully on.
pub data Caretaker { is_on_duty: Bool = true, lamp: F32 = 1 }

// Returns true when it's dark, and time to change the jar.
pub fn Caretaker.watch(edit self, world: World, seconds: F32) -> Bool {
  // In a strong solution, a tube can rest for longer than it's admired, and then grow again.
  wants_change = @is_on_duty
    and world.is_sprinkling
    and world.seconds_at_rest() > seconds_to_admire
    and not world.tubes.garden.is_growing_anywhere()
  @lamp = saturate(@lamp + (if wants_change { -seconds } else { seconds }) / seconds_to_dim)
  wants_change and @lamp == 0
}
