// Draws the world, from the river's bed upward. All that's kept on the GPU is here, so if the GPU
// is lost, a new Painter carries on with the same world.
import browser
import graphics { Frame, Texture }
import shading { black }
import ../world { World }
import ./river
import ./riverbed

pub type Painter { bed: Texture }

pub fn Painter.new() -> Painter { Painter { bed: riverbed.draw_tile() } }

pub fn Painter.draw(self, world: World, canvas: HTMLCanvasElement) {
  (layout, time) = (world.layout, world.time)
  Frame(canvas).render_to_screen(black, (edit pass) => {
    pass.camera = layout.camera
    pass.fill(pixel => river.color_at(pixel.position_2d(), @bed, layout, time))
  })
}
