import ./mixture { Mixture }

const strip = [Format { rows: 1, columns: 3, capacity: 100, dead_volume: 10 }]

fn well(column: Int) -> Well { Well { plate: 0, row: 0, column } }

fn move(from: Int, to: Int, volume: Int) -> Move {
  Move { from: well(from), to: :well(well(to)), volume }
}

// Checks a transfer on a strip whose wells hold 100, 60 and 4.
fn check(moves: [Move]) {
  var liquids = Liquids.new()
  for column, volume in [100, 60, 4] {
    liquids.pour(:well(well(column)), Mixture.of(volume, []) else panic("the volume is positive"))
  }

  check_transfer(strip, liquids, moves)
}

fn short(column: Int, wanted: Int, available: Int) -> Shortfall {
  Shortfall { well: well(column), wanted, available }
}

test "a tip can draw down to the dead volume, and no further" {
  check([move(0, 2, 90)])
  expect check([move(0, 2, 91)]) fails :overdraw(short(0, 91, 90))
  expect check([move(2, 1, 1)]) fails :overdraw(short(2, 1, 0))
  check([move(2, 0, 0)])
}

test "tips that share a source or a destination are added together" {
  check([move(1, 2, 25), move(1, 2, 25)])
  expect check([move(1, 2, 25), move(1, 2, 26)]) fails :overdraw(short(1, 26, 25))
  check([move(0, 1, 20), move(0, 1, 20)])
  expect check([move(0, 1, 20), move(0, 1, 21)]) fails :overflow(short(1, 21, 20))
}

test "a transfer can use the room that it makes, but not the liquid that it brings" {
  check([move(1, 0, 50), move(0, 1, 50)])
  expect check([move(0, 2, 50), move(2, 1, 5)]) fails :overdraw(short(2, 5, 0))
}

test "a move needs real wells, and a volume that isn't negative" {
  expect check([move(3, 0, 0)]) fails :no_such_well(well(3))
  expect check([move(0, 3, 0)]) fails :no_such_well(well(3))
  expect check([move(0, 1, -1)]) fails :negative_volume
}

test "the waste takes anything" { check([Move { from: well(0), to: :waste, volume: 90 }]) }
