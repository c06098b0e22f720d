import ./tests/examples { per }

test volume_at {
  1000, Concentration { amount: 5, volume: 1 } => some(200)
  1001, Concentration { amount: 5, volume: 1 } => some(201)
  3, Concentration { amount: 2, volume: 7 }    => some(11)
  0, Concentration { amount: 1, volume: 1 }    => some(0)
}

test "large numbers are exact, up to the largest Int" {
  most = Int.max_value()
  expect volume_at(most, Concentration { amount: most, volume: most }) == most
  expect volume_at(most, Concentration { amount: most - 1, volume: most }) is none
}

test sample_volume_for {
  per(100, 1), per(0, 1), per(20, 1), 90   => 18
  per(100, 1), per(10, 1), per(20, 1), 90  => 10
  per(100, 1), per(10, 1), per(20, 1), 89  => 9
  per(1000, 1), per(0, 1), per(10, 1), 100 => 1
  per(1001, 1), per(0, 1), per(10, 1), 100 => 0
  per(20, 1), per(10, 1), per(20, 1), 90   => 90
  per(20, 1), per(30, 1), per(20, 1), 90   => 90
  per(21, 1), per(20, 1), per(20, 1), 90   => 0
  per(21, 1), per(30, 1), per(20, 1), 90   => 0
}

test "a sample volume is exact, up to the largest Int" {
  most = Int.max_value()
  expect sample_volume_for(per(most, most - 1), per(0, most), per(most, most), most) == most - 1
  expect sample_volume_for(per(most, 1), per(0, most), per(most, most), most) == 1
  expect sample_volume_for(per(most, 1), per(1, most), per(most, most), most) == 0
}

type Small = Int where 1 <= it <= 12

// Scaling both parts of a concentration leaves it as strong as it was.
test "a sample volume is the last that a search finds, at any scale" (parts: [Small; 7]) {
  [sample, sample_in, diluent, diluent_in, target, target_in, volume] = parts
  searched = List
    .filled_by(volume + 1, taken => taken)
    .last_where(
      taken => (taken * sample * diluent_in + (volume - taken) * (diluent - 1) * sample_in)
          * target_in
        <= volume * target * sample_in * diluent_in
    )

  scale = each(1, Int.max_value() / 12)
  found = sample_volume_for(
    per(sample * scale, sample_in * scale),
    per((diluent - 1) * scale, diluent_in * scale),
    per(target * scale, target_in * scale),
    volume,
  )

  expect found == (searched else 0)
}
