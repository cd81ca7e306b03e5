// The keyboard's way to point at the jar and touch it.
import shading { Vec2, vec2 }
import ./pointing
import ./viewpoint

// These are in hundredths of the picture.
const margin = 2
const long_step = 5

pub view Crosshair() {
  var across = 50
  var down = 50
  live place: Vec2 = vec2(F32(@across), F32(@down)) / 100

  // Pushing against the edge of the picture moves the view instead.
  fn move(dx: Int, dy: Int) {
    (wanted_across, wanted_down) = (@across + dx, @down + dy)
    @across = wanted_across.clamp(margin, 100 - margin)
    @down = wanted_down.clamp(margin, 100 - margin)
    viewpoint.pan_by(wanted_across - @across, wanted_down - @down)
    pointing.point(@place)
  }

  <button
    class="crosshair"
    aria-label="Crosshair"
    aria-describedby="crosshair-keys"
    style.left="{@across}%"
    style.top="{@down}%"
    on.focus={pointing.point(@place)}
    on.blur={pointing.stop_pointing()}
    on.click={pointing.touch(@place)}
    on.keydown={
      if event.alt or event.ctrl or event.meta { return }
      step = if event.shift { long_step } else { 1 }
      match event.key {
        "ArrowLeft" => move(-step, 0)
        "ArrowRight" => move(step, 0)
        "ArrowUp" => move(0, -step)
        "ArrowDown" => move(0, step)
        // A browser would click again for each repeat, and fill the jar.
        "Enter" if event.repeat => {}
        else => return
      }
      event.prevent_default()
    }
  ></button>
  <p id="crosshair-keys">"Arrow keys move, faster with Shift. Enter uses the tool."</p>
}
