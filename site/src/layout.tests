test "any window shows the whole pan and the whole heap, apart and unstretched" {
  aspect: F32 = each(0.3, 0.5, 0.99, 1.0, 1.6, 3.5)
  layout = Layout(aspect)
  (first, last) = (layout.place_at(vec2(0, 0)), layout.place_at(vec2(1, 1)))
  expect max(first.x, first.y) < -1.1 and min(last.x, last.y) > 1.1
  expect layout.heap.x + heap_radius < last.x and layout.heap.y + heap_radius < last.y
  expect layout.heap.length() > 1.1 + heap_radius
  expect ((last.x - first.x) / (last.y - first.y)).is_near(aspect, 0.001)
}

type Percent = Int where 0 <= it <= 45

test "whatever the panels leave, the whole scene is inside it, unstretched" (
  left: Percent,
  top: Percent,
  right: Percent,
  bottom: Percent,
) {
  aspect: F32 = each(0.15, 0.64, 0.99, 1.0, 2.0, 9.0)
  (start, end) = (vec2(F32(left), F32(top)) / 100, vec2(F32(100 - right), F32(100 - bottom)) / 100)
  layout = Layout(aspect, Area { top_left: start, size: end - start })
  parts = [
    (Vec2.zero(), vec2(1.07, 1.07)),
    (layout.heap, vec2(heap_radius, heap_radius)),
    (layout.cutaway, cutaway_size / 2),
  ]
  for (center, reach) in parts {
    (first, last) = (layout.window_point(center - reach), layout.window_point(center + reach))
    expect start.x < first.x and start.y < first.y and last.x < end.x and last.y < end.y
  }

  expect (layout.camera.size.x / layout.camera.size.y).is_near(aspect, 0.001)
}

test "the scene is left alone where it fits, moved where that's enough, and otherwise shrunk" {
  roomy = Layout(1.6)
  expect Layout(1.6, Area { top_left: vec2(0.2, 0), size: vec2(0.8, 0.9) }) == roomy

  moved = Layout(1.6, Area { size: vec2(1, 0.87) })
  expect moved.camera.size == roomy.camera.size
  expect moved.window_point(vec2(0, 1.1)).y.is_near(0.87, 0.001)

  // With its margins, the scene is 2.36 radii tall.
  expect Layout(1.6, Area { size: vec2(1, 0.5) }).camera.size.y.is_near(2 * 2.36, 0.001)
}
