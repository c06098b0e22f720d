test volume_at {
  1000, Concentration { amount: 5, volume: 1 } => some(200)
  1001, Concentration { amount: 5, volume: 1 } => some(201)
  3, Concentration { amount: 2, volume: 7 }    => some(11)
  0, Concentration { amount: 1, volume: 1 }    => some(0)
}

test "large numbers are exact, up to the largest Int" {
  most = Int.max_value()
  expect volume_at(most, Concentration { amount: most, volume: most }) == most
  expect volume_at(most, Concentration { amount: most - 1, volume: most }) is none
}
