test "a deposit has its full share of gold, and is mostly quartz" {
  grains = lay_down(each(0, 1, -7))
  expect grains.count(grain => grain.mineral == :gold) == gold_count
  expect grains.count(grain => grain.mineral == :quartz) > grain_count / 2
}

test "the seed decides where the gold lies" {
  expect lay_down(1) == lay_down(1)
  expect lay_down(1) != lay_down(2)
}
