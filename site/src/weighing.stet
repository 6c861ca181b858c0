// What the scales say of a pan.
import ./deposit
import ./keepsake { Keepsake }

// A pan can be weighed once it holds fewer grains than this.
pub const target_load = 2000

pub table Grade | words: Str {
  every_flake   | "Every flake"
  careful       | "Careful"
  hasty         | "Hasty"
  careless      | "Careless"
}

// `grains` counts all that's in the pan, including the gold and the ring. `ring` is none unless it
// had been found and was in the pan. `seconds` is the time played since the gravel came.
pub data Weighing { gold: Int, grains: Int, ring: Keepsake?, seconds: Int, is_helped: Bool }
  where 0 <= gold <= deposit.gold_count
    and gold + (if ring is none { 0 } else { 1 }) <= grains < target_load
    and seconds >= 0

pub fn Weighing.grade(self) -> Grade {
  claim (result == :every_flake) == (@gold == 300)
  claim (result == :careful) == (290 <= @gold < 300)
  claim (result == :hasty) == (250 <= @gold < 290)

  match @gold {
    deposit.gold_count => :every_flake
    290.. => :careful
    250.. => :hasty
    else => :careless
  }
}

// Minutes and seconds, as in 2:07 or 61:05.
pub fn Weighing.time_text(self) -> Text { "{@seconds / 60}:{(@seconds % 60).zero_pad(2)}" }
