import ./tests/examples { dye, salt }

fn mix(volume: Int, dye_amount: Int, salt_amount: Int) -> Mixture {
  portions = [
    Portion { ingredient: salt, amount: salt_amount },
    Portion { ingredient: dye, amount: dye_amount },
  ]

  Mixture.of(volume, portions) else panic("a test's mixture is valid")
}

test "a draw takes its share of each ingredient, and leaves the rest" {
  var well = mix(100, 1000, 7)
  expect well.draw(25) == mix(25, 250, 2)
  expect well == mix(75, 750, 5)
}

test "a trace that rounds to nothing stays behind, until the last of the liquid is drawn" {
  var well = mix(100, 1, 0)
  expect well.draw(10) == mix(10, 0, 0)
  expect well.draw(90) == mix(90, 1, 0)
  expect well == Mixture.empty()
}

test "a draw from the largest mixture is exact" {
  most = Int.max_value()
  var well = mix(most, most, most - 1)
  expect well.draw(most - 1) == mix(most - 1, most - 1, most - 2)
}

test share_of {
  1, 1, 2 => 0
  3, 1, 2 => 2
  5, 1, 2 => 2
  1, 2, 3 => 1
  0, 2, 3 => 0
}

test "pouring a draw back restores the mixture" (kept: u8, drawn: u8, a: u16, b: u16) {
  before = mix(Int(kept) + drawn + 1, a, b)
  var well = copy before
  tip = well.draw(drawn)
  well.add(tip)
  expect well == before
}

test "portions are in order, and leave out what's absent" {
  expect mix(5, 3, 4).portions().map(portion => portion.ingredient) == [dye, salt]
  expect mix(5, 0, 4).portions() == [Portion { ingredient: salt, amount: 4 }]
}

test "an impossible recipe is refused" {
  some_dye = Portion { ingredient: dye, amount: 1 }
  expect Mixture.of(-1, []) is none
  expect Mixture.of(0, [some_dye]) is none
  expect Mixture.of(5, [some_dye, some_dye]) is none
  expect Mixture.of(5, [Portion { ingredient: dye, amount: -1 }]) is none
}

test "totals are countable up to the largest Int" {
  most = Int.max_value()
  expect mix(most - 1, most - 1, 0).can_count(mix(1, 1, most))
  expect not mix(most, 0, 0).can_count(mix(1, 0, 0))
  expect not mix(1, most, 0).can_count(mix(1, 1, 0))
}
