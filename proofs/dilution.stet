// Lemmas for dilution.stet.

part of dilution

spec fn lead(a: Concentration, b: Concentration) -> Int {
  a.amount * b.volume - b.amount * a.volume
}

proof fn mixing_is_linear(
  sample: Concentration,
  taken: Int,
  diluent: Concentration,
  volume: Int,
  target: Concentration,
) {
  claim mixes_within(sample, taken, diluent, volume, target)
    == (taken * target.volume * lead(sample, diluent)
      <= volume * sample.volume * lead(target, diluent))
  claim mixes_within(sample, taken, diluent, volume, target)
    == (taken * diluent.volume * lead(sample, target)
      <= (volume - taken) * sample.volume * lead(target, diluent))
}

// A sample that meets the target needs no diluent, and one that doesn't needs some that's weaker.
proof fn mixes_at_the_extremes(
  sample: Concentration,
  diluent: Concentration,
  volume: Int,
  target: Concentration,
) {
  require sample.volume > 0 and diluent.volume > 0 and volume > 0
  claim if lead(sample, target) <= 0 { mixes_within(sample, volume, diluent, volume, target) } by {
    mixing_is_linear(sample, volume, diluent, volume, target)
    mul_nonnegative(volume, diluent.volume)
    mul_monotonic(lead(sample, target), 0, volume * diluent.volume)
  }

  claim every taken in 1..=volume {
    if lead(sample, target) > 0 and lead(target, diluent) <= 0 {
      not mixes_within(sample, taken, diluent, volume, target)
    }
  } by {
    mixing_is_linear(sample, taken, diluent, volume, target)
    prove taken * diluent.volume * lead(sample, target) > 0
    mul_monotonic(lead(target, diluent), 0, (volume - taken) * sample.volume)
  }
}

proof fn some_diluent_is_needed(
  sample: Concentration,
  diluent: Concentration,
  volume: Int,
  target: Concentration,
) {
  require sample.volume > 0 and diluent.volume > 0 and target.volume > 0 and volume > 0
  require lead(sample, target) > 0 and lead(target, diluent) > 0
  claim 0
    < volume * sample.volume * lead(target, diluent)
    < volume * target.volume * lead(sample, diluent)
  claim lead(sample, diluent) > 0

  prove target.volume * lead(sample, diluent)
    == sample.volume * lead(target, diluent) + diluent.volume * lead(sample, target)
  prove sample.volume * lead(target, diluent) > 0 and diluent.volume * lead(sample, target) > 0
  prove volume * (sample.volume * lead(target, diluent)) > 0
  prove volume * (diluent.volume * lead(sample, target)) > 0
}

proof fn the_quotient_is_the_most(
  sample: Concentration,
  diluent: Concentration,
  volume: Int,
  target: Concentration,
  scaled: Int,
) {
  spec gap = lead(sample, diluent)
  spec room = volume * sample.volume * lead(target, diluent)

  require gap > 0 and target.volume > 0 and 0 < room < volume * target.volume * gap
  require scaled * gap <= room < (scaled + 1) * gap

  claim 0 <= scaled / target.volume < volume by {
    two_divisions_round_as_one(room, gap, target.volume, scaled, volume)
    two_divisions_round_as_one(room, gap, target.volume, scaled, 0)
  }

  claim every taken in 0..=volume {
    mixes_within(sample, taken, diluent, volume, target) == (taken <= scaled / target.volume)
  } by {
    mixing_is_linear(sample, taken, diluent, volume, target)
    two_divisions_round_as_one(room, gap, target.volume, scaled, taken)
  }
}

proof fn two_divisions_round_as_one(whole: Int, first: Int, second: Int, scaled: Int, n: Int) {
  require whole >= 0 and first > 0 and second > 0 and scaled * first <= whole < (scaled + 1) * first
  claim (n * second * first <= whole) == (n <= scaled / second)

  prove scaled >= 0
  prove (n * second * first <= whole) == (n * second <= scaled)
  prove (n * second <= scaled) == (n <= scaled / second)
}

// Each of a mix's two tips is out by half a unit at most.
pub proof fn rounding_adds_at_most_one(
  sample: Concentration,
  taken: Int,
  diluent: Concentration,
  volume: Int,
  target: Concentration,
  of_sample: Int,
  of_diluent: Int,
) {
  require sample.volume > 0 and diluent.volume > 0 and target.volume > 0
  require mixes_within(sample, taken, diluent, volume, target)
  require is_fair_share(of_sample, sample.amount, taken, sample.volume)
  require is_fair_share(of_diluent, diluent.amount, volume - taken, diluent.volume)
  claim is_within(of_sample + of_diluent - 1, volume, target)

  both = sample.volume * diluent.volume
  exact = taken * sample.amount * diluent.volume + (volume - taken) * diluent.amount * sample.volume
  mul_monotonic(
    2 * (of_sample * sample.volume - sample.amount * taken),
    sample.volume,
    diluent.volume,
  )
  mul_monotonic(
    2 * (of_diluent * diluent.volume - diluent.amount * (volume - taken)),
    diluent.volume,
    sample.volume,
  )
  prove (of_sample + of_diluent - 1) * both <= exact
  mul_monotonic((of_sample + of_diluent - 1) * both, exact, target.volume)
  prove (of_sample + of_diluent - 1) * target.volume * both <= target.amount * volume * both
  prove both > 0
}
