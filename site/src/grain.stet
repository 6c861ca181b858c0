// What the gravel is made of.

// Densities are in tenths of a gram per cubic centimeter. The ring is an alloy, so it's a little
// lighter than river gold.
pub table Mineral | density: Int {
  quartz          | 26
  slate           | 29
  garnet          | 41
  black_sand      | 52
  ring            | 155
  gold            | 193
}

// The id tells a grain from others of its mineral, so that each can be followed wherever it goes.
pub data Grain { id: Size, mineral: Mineral }

pub fn Grain.is_denser_than(self, other: Grain) -> Bool {
  claim if @mineral is :gold | :ring | :black_sand and other.mineral == :quartz { result }
  claim if @mineral == :quartz or other.mineral == :gold or @mineral == other.mineral { not result }

  @mineral.density > other.mineral.density
}
