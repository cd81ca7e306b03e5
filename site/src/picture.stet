// Draws the world, from the back of the jar to the front.
import browser
import gpu
import graphics { Frame, PipelineOptions, RenderPass, Texture }
import shading { Camera2d, black, transparent }
import ./crust { Stroke }
import ./finish
import ./jar
import ./props
import ./scenery
import ./sprites { Sprite }
import ./stage { Stage }
import ./strokes
import ./world { World }

// `pointed_at` is the segment that's being pointed at, and `lamp` dims the whole picture.
pub fn draw(
  canvas: HTMLCanvasElement,
  world: World,
  camera: Camera2d,
  pointed_at: Size?,
  lamp: F32,
) {
  var frame = Frame.new(canvas)
  stage = Stage {
    jar: world.tubes.jar,
    camera,
    pixel: camera.size.y / F32(frame.height),
    time: F32(world.time),
  }

  var fields = List<List<Texture>>()
  for tier in 0..jar.tier_count {
    fields.push(draw_field(edit frame, camera, strokes.in_tier(world, tier, pointed_at)))
  }

  scene = frame.render_to_texture(frame.width, frame.height, transparent, (edit pass) => {
    pass.camera = camera
    pass.fill(pixel => scenery.backdrop(stage, pixel.position_2d()))
    for tier in reverse 0..jar.tier_count {
      draw_tubes(edit pass, stage, F32(tier), fields[tier])
      draw_sprites(edit pass, stage, props.in_tier(world, tier))
      pass.fill_with_alpha(:alpha, pixel => scenery.sand(stage, pixel.position_2d(), F32(tier)))
    }

    draw_sprites(edit pass, stage, props.cursor(world, pointed_at))
  })

  // A second blur smooths away the pattern that the first one's samples leave.
  rough_glow = blur(edit frame, stage, scene, 3)
  glow = blur(edit frame, stage, rough_glow, 1.8)
  frame.render_to_screen(black, (edit pass) => {
    pass.camera = camera
    pass.fill(pixel => finish.color_at(stage, scene, glow, pixel.position_2d()) * lamp * lamp)
  })
}

fn blur(edit frame: Frame, stage: Stage, picture: Texture, radius: F32) -> Texture {
  frame.render_to_texture(256, 256, transparent, (edit pass) => {
    pass.camera = stage.camera
    pass.fill(pixel => finish.blurred(stage, picture, pixel.position_2d(), radius))
  })
}

// Adds up one tier's blobs. It takes `draw_indexed` to draw on two textures at once.
fn draw_field(edit frame: Frame, camera: Camera2d, tier_strokes: [Stroke]) -> List<Texture> {
  buffer = gpu.Buffer.of(tier_strokes)
  options = PipelineOptions { blend: :sum, depth: :ignore, cull: :neither, smooth_edges: false }
  (width, height) = (frame.width, frame.height)
  frame.render_to_textures(width, height, [:rgba16_float, :rgba16_float], (edit pass) => {
    pass.draw_indexed(
      gpu.Buffer.of([0, 1, 2, 2, 1, 3]),
      tier_strokes.size,
      options,
      (corner, index) => {
        quad = (try buffer.items().get(index)).quad()
        at = quad.center
          + quad.across * F32(corner % 2 * 2 - 1)
          + quad.down * F32(corner / 2 * 2 - 1)
        (camera.project(at), at)
      },
      (_, at, index) => (try buffer.items().get(index)).blob(at),
    )
  })
}

fn draw_tubes(edit pass: RenderPass, stage: Stage, tier: F32, field: [Texture]) {
  (colors, slopes) = (field[0], field[1])
  pass.fill_with_alpha(
    :premultiplied,
    pixel => crust.shade(stage, pixel.position_2d(), tier, colors, slopes),
  )
}

fn draw_sprites(edit pass: RenderPass, stage: Stage, list: [Sprite]) {
  pass.draw_quads(
    gpu.Buffer.of(list),
    :premultiplied,
    sprite => sprite.quad(),
    (pixel, sprite) => sprite.shade(stage, pixel.position_2d()),
  )
}
