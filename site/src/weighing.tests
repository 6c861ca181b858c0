pub fn unhelped(gold: Int, grains: Int, ring: Keepsake? = none, seconds: Int = 127) -> Weighing {
  Weighing { gold, grains, ring, seconds, is_helped: false }
}

const plain = Weighing { gold: 0, grains: 1999, ring: none, seconds: 0, is_helped: false }

test "each grade starts at its own count of gold" {
  grades = [300, 299, 290, 289, 250, 249, 0].map(gold => Weighing { ..plain, gold }.grade().words)
  expect grades == ["Every flake", "Careful", "Careful", "Hasty", "Hasty", "Careless", "Careless"]
}

test "a time is in minutes and seconds, even past the hour" {
  times = [0, 59, 60, 127, 3665].map(seconds => Weighing { ..plain, seconds }.time_text())
  expect times == ["0:00", "0:59", "1:00", "2:07", "61:05"]
}
