import ./river

test "leaves float clear of the resting pan and the sandbar" {
  layout = Layout(each(0.5, 1.6))
  for second in 0..200 {
    for id in 0..count {
      at = place_of(id, layout, F32(second))
      expect at.length() > 1.15 and river.distance_from_bar(at, layout) > half_length
    }
  }
}
