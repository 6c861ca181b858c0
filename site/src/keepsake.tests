test "each ring is within the next five deposits, and never in the same one" (
  ring: Keepsake,
  seed: i32,
) {
  next = next_seed_hiding(ring, seed)
  expect hidden_in(next) == ring and 1 <= next - seed <= 5
}
