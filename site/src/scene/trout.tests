import ./river

test "trout never swim onto the sandbar" {
  layout = Layout(each(0.5, 1.6))
  for second in 0..200 {
    for id in 0..count {
      expect river.distance_from_bar(place_of(id, layout, F32(second)), layout) > 0.2
    }
  }
}
