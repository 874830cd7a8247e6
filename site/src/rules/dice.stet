// Repeatable luck. The library's generator works in 64 bits, which is slow in a page.
import bytes { Bytes }
import shading

pub type Dice { rolls: u32 }

pub Dice is Bytes

pub fn Dice.new(seed: u32) -> Dice { Dice { rolls: seed *% 2_654_435_761 } }

// A number that's at least 0 and less than 1.
pub fn Dice.fraction(edit self) -> F32 {
  @rolls = @rolls +% 1
  shading.random(@rolls)
}

pub fn Dice.between(edit self, low: F32, high: F32) -> F32 { low + (high - low) * @fraction() }

pub fn Dice.below(edit self, count: Size) -> Size {
  require count > 0
  claim result < count

  (@fraction() * F32(count)).to_int_clamped(0, count - 1)
}
