// Concentrations, which are exact fractions.

part proofs/dilution

import ./mixture { is_fair_share }

// So much of an ingredient in so much liquid. 1 in 4 and 25 in 100 are the same strength.
pub data Concentration { amount: Int, volume: Int }

pub fn Concentration.is_valid_target(self) -> Bool { @amount > 0 and @volume > 0 }

// Whether `amount` in `volume` is no stronger than the target.
pub spec fn is_within(amount: Int, volume: Int, target: Concentration) -> Bool {
  amount * target.volume <= target.amount * volume
}

// Returns the least volume in which `amount` is no stronger than the target, or none if that
// doesn't fit in an Int.
pub fn volume_at(amount: Int, target: Concentration) -> Int? {
  proved require amount >= 0 and target.is_valid_target()
  claim every volume: Int {
    is_within(amount, volume, target) == (result is some(least) and volume >= least)
  }

  claim if result is some(least) { least >= 0 }

  amount.mul_div(target.volume, target.amount, :ceiling)
}

// Whether a liquid would meet the target with a unit less of volume.
pub fn is_already_weaker(liquid: Concentration, target: Concentration) -> Bool {
  proved require liquid.amount >= 0 and target.is_valid_target()
  claim result == is_within(liquid.amount, liquid.volume - 1, target)

  volume_at(liquid.amount, target) is some(least) and least < liquid.volume
}

pub fn is_weaker(a: Concentration, b: Concentration) -> Bool { lead_over(a, b) < 0 }

// Whether `taken` of the sample, made up to `volume` with diluent, would be no stronger than the
// target if tips didn't round.
pub spec fn mixes_within(
  sample: Concentration,
  taken: Int,
  diluent: Concentration,
  volume: Int,
  target: Concentration,
) -> Bool {
  opaque
  is_within(
    taken * sample.amount * diluent.volume + (volume - taken) * diluent.amount * sample.volume,
    volume * sample.volume * diluent.volume,
    target,
  )
}

// Tries each volume of the sample from `limit` down, and stops at the first that would do, or at 0.
pub spec fn most_within(
  sample: Concentration,
  limit: Int,
  diluent: Concentration,
  volume: Int,
  target: Concentration,
) -> Int {
  opaque

  decreases limit
  claim 0 <= result <= max(limit, 0)
  claim if result > 0 { mixes_within(sample, result, diluent, volume, target) }
  claim every more in result + 1..=limit { not mixes_within(sample, more, diluent, volume, target) }

  if limit <= 0 { return 0 }
  if mixes_within(sample, limit, diluent, volume, target) { return limit }
  most_within(sample, limit - 1, diluent, volume, target)
}

// Returns the most of `sample`, up to `volume`, that's no stronger than the target once it's made
// up to that volume with `diluent`. That's 0 if even one unit of it is too much.
pub fn sample_volume_for(
  sample: Concentration,
  diluent: Concentration,
  target: Concentration,
  volume: Int,
) -> Int {
  proved require sample.amount >= 0 and sample.volume > 0
  proved require diluent.amount >= 0 and diluent.volume > 0
  proved require target.is_valid_target() and volume > 0
  claim result == most_within(sample, volume, diluent, volume, target)

  // A sample is never its own diluent.
  claim if sample == diluent { result == 0 or result == volume }

  proof mixes_at_the_extremes(sample, diluent, volume, target)
  if lead_over(sample, target) <= 0 { return volume }
  headroom = lead_over(target, diluent)
  if headroom <= 0 { return 0 }

  // This is volume * (target - diluent) / (sample - diluent). Its numerator can take 252 bits and
  // its denominator 189, so it's divided in two steps, which rounds down just as one would.
  proof some_diluent_is_needed(sample, diluent, volume, target)
  scaled = (i128(volume) * sample.volume).mul_div(headroom, lead_over(sample, diluent), :floor)
    else panic("the quotient is less than volume * target.volume, which fits")
  proof the_quotient_is_the_most(sample, diluent, volume, target, scaled)
  Int(scaled / target.volume)
}

// Returns how much stronger `a` is than `b`, times both of their volumes.
fn lead_over(a: Concentration, b: Concentration) -> i128 {
  i128(a.amount) * b.volume - i128(b.amount) * a.volume
}
