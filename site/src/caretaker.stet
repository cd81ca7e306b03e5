// Keeps a jar that's only being watched from standing still. Some time after the garden has
// finished, the lamp goes down, and it comes up on a new one.
import shading { saturate }
import ./inputs { Input }
import ./world { World }

const seconds_to_admire: F32 = 25
const seconds_to_dim: F32 = 1.5

// A garden that `is_kept` is somebody's, and is never changed. `lamp` is 1 when it's fully on.
pub type Caretaker { is_kept: Bool = false, pub readonly lamp: F32 = 1 }

pub fn Caretaker.new() -> Caretaker { Caretaker {} }

// A garden that anyone has touched, zoomed, moved or paused is kept, until they ask for a new jar.
pub fn Caretaker.heed(edit self, done: [Input], is_paused: Bool) {
  for input in done {
    @is_kept = match input {
      :touch(_, _, _) | :moved_view => true
      :new_jar(_) => false
    }
  }

  if is_paused { @is_kept = true }
}

// Returns true when it's dark, and time to change the jar.
pub fn Caretaker.watch(edit self, world: World, seconds: F32) -> Bool {
  // In a strong solution, a tube can rest for longer than it's admired, and then grow again.
  wants_change = not @is_kept
    and world.is_sprinkling
    and world.seconds_at_rest() > seconds_to_admire
    and not world.tubes.garden.is_growing_anywhere()
  @lamp = saturate(@lamp + (if wants_change { -seconds } else { seconds }) / seconds_to_dim)
  wants_change and @lamp == 0
}
