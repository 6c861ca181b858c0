// The short stack of grains in one cell of the pan.
import ./grain { Grain }

pub const capacity = 12

// `grains` runs from the bottom up. Shaking works down from the surface, so the loose grains are
// always the top `loose` of them, and the rest are packed.
pub type Stack { pub readonly grains: List<Grain> = [], pub readonly loose: Size = 0 }
  claim @loose <= @grains.size <= capacity <= 12

pub fn Stack.new() -> Stack {
  claim result.grains.is_empty()

  Stack {}
}

pub fn Stack.height(self) -> Size { @grains.size }

pub fn Stack.is_full(self) -> Bool { @grains.size == capacity }

// Loosens the highest of the packed grains.
pub fn Stack.loosen(edit self) {
  claim @grains == old @grains
  claim @loose == min(old @loose + 1, @grains.size)

  if @loose < @grains.size { @loose += 1 }
}

// Packs the lowest of the loose grains.
pub fn Stack.pack(edit self) {
  claim @grains == old @grains
  claim @loose == max(old @loose - 1, 0)

  if @loose > 0 { @loose -= 1 }
}

// The grain at `level` trades places with the one beneath it, if both are loose and it's the
// denser.
pub fn Stack.sink(edit self, level: Size) {
  spec before = old @grains
  spec packed = before.size - old @loose
  spec sinks = packed < level < before.size
    and before[level].mineral.density > before[level - 1].mineral.density

  claim @loose == old @loose and @grains.size == before.size
  claim if not sinks { @grains == before }
  claim if sinks {
    @grains[level - 1] == before[level] and @grains[level] == before[level - 1]
  }

  claim every k in 0..before.size { k == level or k == level - 1 or @grains[k] == before[k] }

  // Whatever the rule, no grain is lost, a packed grain never moves, and gold never rises.
  claim every grain: Grain { @grains.count_of(grain) == before.count_of(grain) }
  claim every k in 0..packed { @grains[k] == before[k] }
  claim every k in 0..before.size {
    if before[k].mineral == :gold {
      @grains[k] == before[k] or (k > 0 and @grains[k - 1] == before[k])
    }
  }

  if level >= @grains.size or level <= @grains.size - @loose { return }
  if @grains[level].is_denser_than(@grains[level - 1]) { @grains.swap(level, level - 1) }
}

// A grain that has just landed is loose.
pub fn Stack.put_on_top(edit self, grain: Grain) {
  require not @is_full()
  claim @grains == old @grains + [grain]
  claim @loose == old @loose + 1

  @grains.push(grain)
  @loose += 1
}

pub fn Stack.take_top(edit self) -> Grain? {
  claim result == (old @grains).last()
  claim if result is some(top) { @grains + [top] == old @grains } else { identical(self, old self) }
  claim @loose == max(old @loose - 1, 0)

  if @loose > 0 { @loose -= 1 }
  @grains.pop()
}
