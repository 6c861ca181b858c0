// Draws the world, from the river's bed upward. All that's kept on the GPU is here, so if the GPU
// is lost, a new Painter carries on with the same world.
import browser
import gpu
import graphics { Frame, RenderPass, Texture }
import shading { black, transparent }
import ../world { World }
import ./enamel
import ./grains
import ./pan_water
import ./pebble { Pebble }
import ../pose { Pose }
import ./river
import ./riverbed

pub type Painter { bed: Texture }

pub fn Painter.new() -> Painter { Painter { bed: riverbed.draw_tile(1) } }

pub fn Painter.draw(edit self, world: World, canvas: HTMLCanvasElement) {
  (layout, pan, time) = (world.layout, world.pan, world.time)
  var frame = Frame(canvas)
  camera = layout.camera
  pixel_size = camera.size.y / F32(frame.height)
  poses = gpu.Buffer.of([Pose(pan)])
  layers = grains.layers(world)
  @sharpen_bed(pixel_size)

  contents = frame.render_to_texture(frame.width, frame.height, transparent, (edit pass) => {
    pass.camera = camera
    pass.draw_quads(
      poses,
      :alpha,
      enamel.quad,
      (pixel, pose) => enamel.color_at(pixel.position_2d(), pose, pixel_size),
    )
    draw_pebbles(edit pass, layers.in_pan, pixel_size)
  })

  frame.render_to_screen(black, (edit pass) => {
    pass.camera = camera
    pass.fill(pixel => river.color_at(pixel.position_2d(), @bed, layout, time))
    draw_pebbles(edit pass, layers.discarded, pixel_size)
    pass.draw_quads(poses, :alpha, enamel.shadow_quad, (pixel, _) => enamel.shadow_at(pixel.uv))
    pass.draw_quads(
      poses,
      :premultiplied,
      enamel.quad,
      (pixel, _) => pan_water.color_at(pixel.position_2d(), contents, camera, pan, time),
    )
    draw_pebbles(edit pass, layers.airborne, pixel_size)
  })
}

// The bed is drawn again whenever the window outgrows it.
fn Painter.sharpen_bed(edit self, pixel_size: F32) {
  pixels = riverbed.pixels_for(pixel_size)
  if pixels > @bed.width { @bed = riverbed.draw_tile(pixels) }
}

fn draw_pebbles(edit pass: RenderPass, pebbles: [Pebble], pixel_size: F32) {
  pass.draw_quads(
    gpu.Buffer.of(pebbles),
    :premultiplied,
    pebble => pebble.quad(),
    (pixel, pebble) => pebble.color_at(pixel.uv, pixel_size),
  )
}
