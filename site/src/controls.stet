// What the person has chosen, and what they've asked for since the last frame.
import shading { Vec2, vec2 }
import widgets/shortcuts { Command }
import ./sizes { GrainSize }
import ./solutions { Solution }
import ./toolbox
import ./tools { Tool }
import ./viewpoint

// A request may wait long for its frame, so it holds every choice that it depends on. `at` is a
// point in the jar. `keep_garden` asks for nothing but to be left with the garden that's there.
pub type Request = touch(tool: Tool, size: GrainSize, at: Vec2) | keep_garden | empty_jar(Solution)

pub type Action =
  | choose(Tool)
  | choose_size(GrainSize)
  | pause
  | hurry
  | sprinkle
  | empty_jar(Solution)

pub var tool = Tool.grain(:copper)
pub var size = GrainSize.by_chance
pub var solution = Solution.normal
pub var is_paused = false
pub var is_hurried = false
pub var is_sprinkling = true

// A place runs from (0, 0) to (1, 1) across the picture.
pub var pointer: Vec2? = none
var lifted_at: Vec2? = none
var requests: List<Request> = []

// How many of the jar's seconds pass in one of ours.
pub live speed: F32 = if @is_paused { 0 } else if @is_hurried { 4 } else { 1 }

pub fn commands() -> List<Command<Action>> {
  var all = (toolbox.salts + toolbox.instruments).map(choice => {
    about = toolbox.describe(choice)
    Command { id: Action.choose(choice), label: about.label, keys: about.key }
  })

  all.push(Command { id: :pause, label: "Pause", keys: "k" })
  all.push(Command { id: :hurry, label: "Fast", keys: "f" })
  all
}

pub fn perform(chosen: Action) {
  match chosen {
    :choose(choice) => @tool = choice
    :choose_size(choice) => @size = choice
    :pause => @is_paused = not @is_paused
    :hurry => @is_hurried = not @is_hurried
    :sprinkle => @is_sprinkling = not @is_sprinkling
    :empty_jar(choice) => {
      @requests.push(:empty_jar(choice))
      @solution = choice
      @is_sprinkling = false
    }
  }
}

// A mouse or the crosshair takes the reading over from whatever was tapped before.
pub fn point(place: Vec2) { (@pointer, @lifted_at) = (place, none) }

pub fn move(event: PointerEvent) {
  if event.touch or event.pen { @pointer = place_of(event) } else { point(place_of(event)) }
}

pub fn lift(event: PointerEvent) {
  if event.touch or event.pen { @lifted_at = place_of(event) }
}

// What a finger or a pen last touched is still read, whatever has left. A pen may hover elsewhere
// on its way out, and Chromium reports that a mouse has left along with it.
pub fn stop_pointing() { @pointer = @lifted_at }

pub fn touch(place: Vec2) {
  point(place)
  @requests.push(:touch(@tool, @size, viewpoint.point_at(place)))
}

pub fn keep_garden() { @requests.push(:keep_garden) }

pub fn place_of(event: PointerEvent) -> Vec2 {
  vec2(F32(event.x / max(event.width, 1.0)), F32(event.y / max(event.height, 1.0)))
}

pub fn take_requests() -> List<Request> { replace(edit @requests, []) }
