// Draws the world, from the back of the jar to the front.
import browser
import graphics { Frame }
import shading { Camera2d, Rgb, black, exp, transparent }
import ./jar
import ./scenery
import ./stage { Stage }
import ./world { World }

pub fn draw(canvas: HTMLCanvasElement, world: World, camera: Camera2d) {
  var frame = Frame.new(canvas)
  stage = Stage {
    jar: world.tubes.jar,
    camera,
    pixel: camera.size.y / F32(frame.height),
    time: F32(world.time),
  }

  scene = frame.render_to_texture(frame.width, frame.height, transparent, (edit pass) => {
    pass.camera = camera
    pass.fill(pixel => scenery.backdrop(stage, pixel.position_2d()))
    for row in reverse 0..jar.row_count {
      pass.fill_with_alpha(:alpha, pixel => scenery.sand(stage, pixel.position_2d(), F32(row)))
    }
  })

  frame.render_to_screen(black, (edit pass) => {
    pass.camera = camera
    pass.fill(
      pixel => exposed(scene.sample(pixel.uv).rgb() + scenery.gleam(stage, pixel.position_2d()))
    )
  })
}

// Lets bright colors fade gently to white.
fn exposed(light: Rgb) -> Rgb { light.map(amount => 1 - exp(amount * -1.5)) }
