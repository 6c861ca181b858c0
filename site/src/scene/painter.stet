// Draws the world, from the river's bed upward. All that's kept on the GPU is here, so if the GPU
// is lost, a new Painter carries on with the same world.
import browser
import gpu
import graphics { Frame, RenderPass, Texture }
import shading { black, transparent }
import ../deposit
import ../world { World }
import ./census { Census }
import ./cutaway { Cutaway }
import ./enamel
import ./grains
import ./leaves
import ./pan_water
import ./pose { Pose }
import ./ring { Celebration }
import ./river
import ./riverbed
import ./spill
import ./tracks { Tracks }
import ./trout

// `seed` is that of the world whose grains `tracks` follows.
pub type Painter { bed: Texture, tracks: Tracks, seed: Int }

pub fn Painter.new(world: World) -> Painter {
  Painter { bed: riverbed.draw_tile(1), tracks: Tracks(world), seed: world.seed }
}

// `seconds` is the time since the last frame.
pub fn Painter.draw(edit self, world: World, canvas: HTMLCanvasElement, seconds: F32) {
  var frame = Frame(canvas)
  (layout, pan, time) = (world.layout, world.pan, world.time)
  pixel_size = layout.camera.size.y / F32(frame.height)
  order = @follow_grains(world, seconds)
  @sharpen_bed(pixel_size)

  contents = frame.render_to_texture(frame.width, frame.height, transparent, (edit pass) => {
    pass.camera = layout.camera
    enamel.draw(edit pass, Pose(pan), pixel_size)
    grains.draw(edit pass, :in_pan, @tracks, order, pixel_size)
  })

  frame.render_to_screen(black, (edit pass) => {
    pass.camera = layout.camera
    pass.fill(pixel => river.color_at(pixel.position_2d(), @bed, layout, time))
    trout.draw(edit pass, layout, time)
    grains.draw(edit pass, :under_pan, @tracks, order, pixel_size)
    leaves.draw(edit pass, layout, time)
    enamel.draw_shadow(edit pass, Pose(pan))
    pan_water.draw(edit pass, contents, pan, time)
    spill.draw(edit pass, pan, time)
    grains.draw(edit pass, :over_pan, @tracks, order, pixel_size)
    grains.draw_glints(edit pass, @tracks, time)
    Cutaway(layout.cutaway, pan, world.sediment.load_center())
      .draw(edit pass, world.sediment, pixel_size)
    if world.search.found_for is some(age) { @celebrate(edit pass, age, time, pixel_size) }
  })
}

// Moves the grains' pictures, and returns the order in which to draw them.
fn Painter.follow_grains(edit self, world: World, seconds: F32) -> gpu.Buffer<u32> {
  if world.seed != @seed { (@tracks, @seed) = (Tracks(world), world.seed) }

  census = Census(world.sediment.gravel)
  @tracks.follow(world, census, seconds)
  gpu.Buffer.of(census.order)
}

fn Painter.celebrate(self, edit pass: RenderPass, age: F32, time: F32, pixel_size: F32) {
  (tracks, stone_color) = (@tracks.all, @tracks.stone_color)
  pass.draw_quads(
    gpu.Buffer.of([u32(deposit.ring_id)]),
    :premultiplied,
    id => Celebration(tracks.items()[id].seen, age).quad(),
    (pixel, id) => Celebration(tracks.items()[id].seen, age)
      .color_at(pixel.position_2d(), stone_color, time, pixel_size),
  )
}

// The bed is drawn again whenever the window outgrows it.
fn Painter.sharpen_bed(edit self, pixel_size: F32) {
  pixels = riverbed.pixels_for(pixel_size)
  if pixels > @bed.width { @bed = riverbed.draw_tile(pixels) }
}
