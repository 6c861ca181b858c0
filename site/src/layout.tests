test "any window shows the whole pan and the whole heap, apart and unstretched" {
  aspect: F32 = each(0.3, 0.5, 0.99, 1.0, 1.6, 3.5)
  layout = Layout(aspect)
  (first, last) = (layout.place_at(vec2(0, 0)), layout.place_at(vec2(1, 1)))
  expect max(first.x, first.y) < -1.1 and min(last.x, last.y) > 1.1
  expect layout.heap.x + heap_radius < last.x and layout.heap.y + heap_radius < last.y
  expect layout.heap.length() > 1.1 + heap_radius
  expect ((last.x - first.x) / (last.y - first.y)).is_near(aspect, 0.001)
}
