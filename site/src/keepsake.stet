// The rings that the river has taken. Each deposit hides one of them.

pub table Keepsake | stone: Str    | color: u32 | inscription: Str {
  emerald          | "an emerald"  | 0x10c878   | "Wait for me at the ford"
  ruby             | "a ruby"      | 0xf01848   | "E. to M., June 1849"
  sapphire         | "a sapphire"  | 0x2870ff   | "Till the river runs dry"
  amethyst         | "an amethyst" | 0xa848f0   | "Worth more than the claim"
  diamond          | "a diamond"   | 0xd8f0ff   | "Don’t lose this one, Albert"
}

pub fn hidden_in(seed: Int) -> Keepsake { Keepsake.all[seed.floor_mod(Keepsake.all.size)] }

// The first seed after `seed` whose deposit hides `ring`. Seeds never go back, since the logbook
// and the painter tell lots of gravel apart by them.
pub fn next_seed_hiding(ring: Keepsake, seed: Int) -> Int {
  claim hidden_in(result) == ring and result > seed

  next = seed + 1
  next + (Int(ring) - next).floor_mod(Keepsake.all.size)
}

pub proof fn the_next_deposit_has_another_ring(seed: Int) {
  require seed < Int.max_value()
  claim hidden_in(seed + 1) != hidden_in(seed)
}
