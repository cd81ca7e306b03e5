// The page: on each frame it passes inputs to the world, steps it and draws it.
import browser
import gpu
import graphics
import router
import extra/zoomable/buttons
import widgets/toasts
import widgets/tooltips
import ./caretaker { Caretaker }
import ./choices
import ./crosshair { Crosshair }
import ./double_clicks
import ./gauges { Gauges, JarClock }
import ./inputs { Input }
import ./jar { Jar }
import ./keys
import ./notebook { Notebook }
import ./panel
import ./picture
import ./pointing
import ./readings { Readings }
import ./results { Results }
import ./ruler { Mark, Ruler }
import ./tools
import ./viewpoint
import ./world { World }

var screen: HTMLCanvasElement? = none
var has_gpu: Bool? = none
var shown: Readings? = none
var recorded = Results()
var marks: List<Mark> = []

// A browser may take its GPU away, as after a long sleep, and then have none for a while.
task find_gpu {
  loop {
    @has_gpu = await gpu.start()
    if @has_gpu == true {
      await gpu.lost()
      @has_gpu = none
    }

    await sleep(2s)
  }
}

// The world keeps nothing on the GPU, so it only has to wait while there's none.
task play {
  run while @screen is some(canvas)

  var last_frame = await Window.next_frame()
  var world = first_world(aspect_of(canvas))
  viewpoint.aim(world.tubes.jar, aspect_of(canvas))
  var caretaker = Caretaker()
  loop {
    now = await Window.next_frame()

    // A hidden tab gets no frames, so the gap is limited.
    seconds = F32(min(now - last_frame, 250.0) / 1000.0)
    last_frame = now
    if @has_gpu != true { continue }

    aspect = aspect_of(canvas)
    done = inputs.take_all()
    for input in done { answer(input, edit world, aspect) }
    caretaker.heed(done, choices.is_paused)
    if caretaker.watch(world, seconds) {
      change_jar(
        edit world,
        World.sown(Jar.fitting(aspect), any_seed(), world.tubes.garden.solution),
      )
    }

    world.is_sprinkling = choices.is_sprinkling
    pass_time(edit world, seconds * choices.speed)
    viewpoint.aim(world.tubes.jar, aspect)
    show(world, canvas, caretaker.lamp)
  }
}

// Whether a prick has room isn't known until its wall splits, which may be after a pause.
fn pass_time(edit world: World, seconds: F32) {
  already_blocked = world.tubes.blocked_pricks
  world.step(seconds)
  for _ in already_blocked..world.tubes.blocked_pricks {
    toasts.show("There's no room for a branch there. Try another wall.")
  }
}

fn show(world: World, canvas: HTMLCanvasElement, lamp: F32) {
  pointed_at = if pointing.pointer is some(place) {
    tools.target(world.tubes, viewpoint.point_at(place))
  } else {
    none
  }

  // Most frames change no row, and a long table is slow to draw again.
  var latest = copy @recorded
  latest.follow(world)
  if latest != @recorded { @recorded = latest }

  @shown = Readings.of(world, pointed_at, @recorded.settled)
  @marks = ruler.marks(world.tubes.jar, viewpoint.camera)
  picture.draw(canvas, world, viewpoint.camera, pointed_at, lamp)
}

fn answer(input: Input, edit world: World, aspect: F32) {
  match input {
    :touch(tool, size, at) => {
      if tool.apply(edit world, at, size) is some(notice) { toasts.show(notice) }
    }
    :new_jar(solution) => change_jar(edit world, World(Jar.fitting(aspect), any_seed(), solution))

    // The view moves at once, and this only tells the caretaker that it has.
    :moved_view => {}
  }
}

fn change_jar(edit world: World, take next: World) {
  @recorded.pour_away(world)
  world = next
}

// An address such as /?jar=7 opens on the same garden for everyone, so its jar can't depend on the
// window.
fn first_world(aspect: F32) -> World {
  match (router.query("jar") else "").to_int() {
    some(seed) => World.started(Jar.fitting(1), seed)
    none => World.started(Jar.fitting(aspect), any_seed())
  }
}

fn any_seed() -> Int { Random.below(1_000_000) }

fn aspect_of(canvas: HTMLCanvasElement) -> F32 {
  graphics.resize_to_display(canvas, most_pixels: 2_500_000)
  F32(max(canvas.width, 1)) / F32(max(canvas.height, 1))
}

view Page() {
  <main class="dark" on.pointerup={double_clicks.lift(event)} on.keydown={keys.press(event)}>
    <aside>
      <hgroup>
        <h1>"Garden in a Jar"</h1>
        <p>"Salt draws in water until its skin splits, and a tube hardens around the leak."</p>
      </hgroup>
      <panel.Tools/>
      if @shown is some(shown) { <Gauges shown={shown}/> }
      <panel.JarControls/>
    </aside>
    <Picture/>
    <toasts.ToastList/>
    <tooltips.Tooltips/>
  </main>
}

view Picture() {
  <div class="picture">
    <canvas
      role="img"
      aria-label="A jar in which colored tubes grow from grains of salt"
      on.mount={@screen = element}
      on.pointerdown={if not double_clicks.is_stray(event) { viewpoint.press(event) }}
      on.pointermove={
        pointing.move(event)
        viewpoint.move(event)
      }
      on.pointerup={
        if viewpoint.lift(event) { pointing.touch(pointing.place_of(event)) }
        pointing.lift(event)
      }
      on.pointercancel={viewpoint.cancel(event)}
      on.pointerleave={pointing.stop_pointing()}
      on.wheel.prevent={viewpoint.turn_wheel(event)}
    ></canvas>
    if not @marks.is_empty() { <Ruler shown={@marks}/> }
    <Crosshair/>
    <buttons.Buttons
      can_zoom_in={viewpoint.magnified.scale < viewpoint.greatest_scale}
      can_zoom_out={viewpoint.magnified.scale > 1.0}
      on.zoom={viewpoint.scale_by(value)}
    />
    <div class="corner">
      if @shown is some(shown) { <JarClock shown={shown}/> }
      <Notebook rows={@recorded.rows}/>
    </div>
    if @has_gpu == false { <p class="alert">"This page needs WebGPU."</p> }
  </div>
}
