// What the person has done to the jar since the last frame, in order.
import shading { Vec2 }
import ./choices
import ./sizes { GrainSize }
import ./solutions { Solution }
import ./tools { Tool }

// An input may wait long for its frame, so it holds every choice that it depends on. `at` is a
// point in the jar.
pub type Input = touch(tool: Tool, size: GrainSize, at: Vec2) | new_jar(Solution) | moved_view

var waiting: List<Input> = []

pub fn touch(at: Vec2) { @waiting.push(:touch(choices.tool, choices.size, at)) }

// A jar that's asked for stays empty until the person adds to it.
pub fn new_jar(solution: Solution) {
  @waiting.push(:new_jar(solution))
  choices.set_sprinkling(false)
}

pub fn moved_view() { @waiting.push(:moved_view) }

pub fn take_all() -> List<Input> { replace(edit @waiting, []) }
