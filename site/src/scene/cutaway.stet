// A slice through the middle of the pan, seen from the side. It shows what the view from above
// can't: the stacks loosening, and the heavy grains working down through them.
import gpu
import graphics { RenderPass }
import shading { Quad, Rgba, Vec2, direction, random, rgb, smoothstep, vec2 }
import ../dish
import ../layout { cutaway_size }
import ../pan { Pan }
import ../sediment { Sediment }
import ./grains
import ./pebble { Pebble }

// Heights are stretched, so that a grain is as tall as it's wide.
const scale = vec2(0.52, 0.83)
const grain_radius: F32 = 0.0092

const backdrop = rgb(0.005, 0.02, 0.021)
const water = rgb(0.04, 0.2, 0.3)
const metal = rgb(0.6, 0.24, 0.09)

// The slice runs along `axis`, and `turn` tips the picture as the pan is tipped.
pub data Cutaway { center: Vec2, axis: Vec2, turn: Vec2, pan: Pan }

// The slice turns to follow the load. While that's spread evenly, it passes through the lip that
// was last poured from.
pub fn Cutaway.new(center: Vec2, pan: Pan, load_center: Vec2) -> Cutaway {
  toward_load = (load_center + pan.lip * 0.1).normalize() else pan.lip
  axis = if pan.lip.x < 0 { toward_load * -1 } else { toward_load }
  Cutaway { center, axis, turn: direction(pan.tilt.dot(axis) * 0.24), pan }
}

pub fn Cutaway.draw(self, edit pass: RenderPass, sediment: Sediment, pixel_size: F32) {
  pass.draw_quads(
    gpu.Buffer.of([self]),
    :alpha,
    cutaway => Quad.rectangle(cutaway.center, cutaway_size, 0),
    (pixel, cutaway) => cutaway.color_at(pixel.position_2d(), pixel_size),
  )
  pass.draw_quads(
    gpu.Buffer.of(@pebbles(sediment)),
    :premultiplied,
    pebble => pebble.quad(),
    (pixel, pebble) => pebble.color_at(pixel.uv, pixel_size),
  )
}

// Loose grains are drawn brighter than packed ones, and a little apart.
fn Cutaway.pebbles(self, sediment: Sediment) -> List<Pebble> {
  var pebbles = List<Pebble>()
  for index, cell in sediment.cells {
    if cell.at.cross(@axis).abs() > dish.cell_width * 0.44 { continue }
    stack = sediment.gravel.stacks[index]
    var height = cell.floor - dish.grain_height / 2
    for level, grain in stack.grains {
      is_loose = level >= stack.height() - stack.loose
      height += dish.grain_height * (if is_loose { 1.15 } else { 0.9 })
      pebble = grains.pebble_of(grain.mineral, random(grain.id), if is_loose { 1.2 } else { 0.7 })
      pebbles.push(Pebble {
        ..pebble,
        at: @place_of(cell.at.dot(@axis), height),
        radius: grain_radius,
      })
    }
  }

  pebbles
}

fn Cutaway.place_of(self, along: F32, height: F32) -> Vec2 {
  @center + (vec2(along, dish.rim_height * 0.65 - height) * scale).rotate(@turn)
}

// The panel, with the pan's outline and its water.
fn Cutaway.color_at(self, seen: Vec2, pixel_size: F32) -> Rgba {
  level = (seen - @center).rotate(vec2(@turn.x, -@turn.y)) / scale
  (along, height) = (level.x, dish.rim_height * 0.65 - level.y)
  above_floor = height - dish.floor_height(along.abs())
  blur = pixel_size * 1.2

  wet = smoothstep(-blur, blur, min(above_floor, @pan.water_level(@axis * along) - height))
  wall = smoothstep(-blur, blur, min(0.009 - (above_floor + 0.009).abs(), 1.07 - along.abs()))
  past_corner = ((seen - @center).abs() - cutaway_size / 2 + 0.055).max(Vec2.zero()).length() - 0.05
  backdrop
    .mix(water, wet * smoothstep(1.05, 1, along.abs()))
    .mix(metal, wall)
    .with_alpha(smoothstep(blur, 0, past_corner) * 0.975)
}
