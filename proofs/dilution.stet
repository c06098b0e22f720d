// Lemmas for dilution.stet.

part of dilution

spec fn lead(a: Concentration, b: Concentration) -> Int {
  a.amount * b.volume - b.amount * a.volume
}

// A sample that meets the target needs no diluent, and one that doesn't needs some that's weaker.
proof fn mixes_at_the_extremes(
  sample: Concentration,
  diluent: Concentration,
  volume: Int,
  target: Concentration,
) {
  require sample.volume > 0 and diluent.volume > 0 and volume > 0
  claim if lead(sample, target) <= 0 { mixes_within(sample, volume, diluent, volume, target) }

  claim every taken in 1..=volume {
    if lead(sample, target) > 0 and lead(target, diluent) <= 0 {
      not mixes_within(sample, taken, diluent, volume, target)
    }
  }
}

// Between those extremes, the quotient is less than the whole volume, so its first step fits.
proof fn some_diluent_is_needed(
  sample: Concentration,
  diluent: Concentration,
  volume: Int,
  target: Concentration,
) {
  require sample.volume > 0 and diluent.volume > 0 and target.volume > 0 and volume > 0
  require lead(sample, target) > 0 and lead(target, diluent) > 0
  claim 0
    < volume * sample.volume * lead(target, diluent)
    < volume * target.volume * lead(sample, diluent)
  claim lead(sample, diluent) > 0

  prove target.volume * lead(sample, diluent)
    == sample.volume * lead(target, diluent) + diluent.volume * lead(sample, target)
}

proof fn the_quotient_is_the_most(
  sample: Concentration,
  diluent: Concentration,
  volume: Int,
  target: Concentration,
  scaled: Int,
) {
  spec gap = lead(sample, diluent)
  spec room = volume * sample.volume * lead(target, diluent)

  require gap > 0 and target.volume > 0 and 0 < room < volume * target.volume * gap
  require scaled * gap <= room < (scaled + 1) * gap

  claim 0 <= scaled / target.volume < volume by {
    two_divisions_round_as_one(room, gap, target.volume, scaled, volume)
  }

  claim every taken in 0..=volume {
    mixes_within(sample, taken, diluent, volume, target) == (taken <= scaled / target.volume)
  }
}

proof fn two_divisions_round_as_one(whole: Int, first: Int, second: Int, scaled: Int, n: Int) {
  require whole >= 0 and first > 0 and second > 0 and scaled * first <= whole < (scaled + 1) * first
  claim (n * second * first <= whole) == (n <= scaled / second)
}

// Each of a mix's two tips is out by half a unit at most.
pub proof fn rounding_adds_at_most_one(
  sample: Concentration,
  taken: Int,
  diluent: Concentration,
  volume: Int,
  target: Concentration,
  of_sample: Int,
  of_diluent: Int,
) {
  require sample.volume > 0 and diluent.volume > 0 and target.volume > 0
  require mixes_within(sample, taken, diluent, volume, target)
  require is_fair_share(of_sample, sample.amount, taken, sample.volume)
  require is_fair_share(of_diluent, diluent.amount, volume - taken, diluent.volume)
  claim is_within(of_sample + of_diluent - 1, volume, target)

  both = sample.volume * diluent.volume
  exact = taken * sample.amount * diluent.volume + (volume - taken) * diluent.amount * sample.volume
  mul_monotonic((of_sample + of_diluent - 1) * both, exact, target.volume)
}
