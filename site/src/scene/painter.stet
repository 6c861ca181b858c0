// Draws the world, from the river's bed upward. All that's kept on the GPU is here, so if the GPU
// is lost, a new Painter carries on with the same world.
import browser
import gpu
import graphics { Frame, Texture }
import shading { black, transparent }
import ../world { World }
import ./enamel
import ./pan_water
import ./pose { Pose }
import ./river
import ./riverbed

pub type Painter { bed: Texture }

pub fn Painter.new() -> Painter { Painter { bed: riverbed.draw_tile() } }

pub fn Painter.draw(self, world: World, canvas: HTMLCanvasElement) {
  (layout, pan, time) = (world.layout, world.pan, world.time)
  var frame = Frame(canvas)
  camera = layout.camera
  pixel_size = camera.size.y / F32(frame.height)
  poses = gpu.Buffer.of([Pose(pan)])

  contents = frame.render_to_texture(frame.width, frame.height, transparent, (edit pass) => {
    pass.camera = camera
    pass.draw_quads(
      poses,
      :alpha,
      enamel.quad,
      (pixel, pose) => enamel.color_at(pixel.position_2d(), pose, pixel_size),
    )
  })

  frame.render_to_screen(black, (edit pass) => {
    pass.camera = camera
    pass.fill(pixel => river.color_at(pixel.position_2d(), @bed, layout, time))
    pass.draw_quads(poses, :alpha, enamel.shadow_quad, (pixel, _) => enamel.shadow_at(pixel.uv))
    pass.draw_quads(
      poses,
      :premultiplied,
      enamel.quad,
      (pixel, _) => pan_water.color_at(pixel.position_2d(), contents, camera, pan, time),
    )
  })
}
