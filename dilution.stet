// Concentrations, which are exact fractions.

// So much of an ingredient in so much liquid. 1 in 4 and 25 in 100 are the same strength.
pub data Concentration { amount: Int, volume: Int }

pub fn Concentration.is_valid_target(self) -> Bool { @amount > 0 and @volume > 0 }

// Whether `amount` in `volume` is no stronger than the target.
pub spec fn is_within(amount: Int, volume: Int, target: Concentration) -> Bool {
  amount * target.volume <= target.amount * volume
}

// Returns the least volume in which `amount` is no stronger than the target, or none if that
// doesn't fit in an Int.
pub fn volume_at(amount: Int, target: Concentration) -> Int? {
  proved require amount >= 0 and target.is_valid_target()
  claim every volume: Int {
    is_within(amount, volume, target) == (result is some(least) and volume >= least)
  }

  claim if result is some(least) { least >= 0 }

  amount.mul_div(target.volume, target.amount, :ceiling)
}
