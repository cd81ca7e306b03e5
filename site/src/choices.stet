// What the person has chosen in the panel.
import ./sizes { GrainSize }
import ./tools { Tool }

pub var tool = Tool.grain(:copper)
pub var size = GrainSize.by_chance
pub var is_paused = false
pub var is_hurried = false
pub var is_sprinkling = true

// How many of the jar's seconds pass in one of ours.
pub live speed: F32 = if @is_paused { 0 } else if @is_hurried { 4 } else { 1 }

pub fn choose_tool(tool: Tool) { @tool = tool }

pub fn choose_size(size: GrainSize) { @size = size }

pub fn toggle_pause() { @is_paused = not @is_paused }

pub fn toggle_hurry() { @is_hurried = not @is_hurried }

pub fn set_sprinkling(is_on: Bool) { @is_sprinkling = is_on }
