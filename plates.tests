import ./tests/examples { dye, dyed, per, plate_96, salt, salted, stack_of }

const a1 = Well { plate: 0, row: 0, column: 0 }
const a2 = Well { plate: 0, row: 0, column: 1 }
const a3 = Well { plate: 0, row: 0, column: 2 }

// Returns a place's volume, and its amount of dye.
fn Stack.held(self, place: Place) -> (Int, Int) {
  contents = @contents(place)
  (
    contents.volume,
    contents.portions.first_where(portion => portion.ingredient == dye)?.amount else 0,
  )
}

// ---- Plates and fills ----

test "plates are numbered from 0, and start empty" {
  var stack = Stack.new()
  expect stack.add_plate(plate_96) == 0 and stack.add_plate(plate_96) == 1
  nothing = Contents { volume: 0, reachable: 0, portions: [] }
  expect stack.contents(:well(Well { plate: 1, row: 7, column: 11 })) == nothing
  expect stack.contents(:waste) == nothing
}

test "an impossible plate is refused" {
  format = each(
    Format { ..plate_96, rows: 0 },
    Format { ..plate_96, columns: 0 },
    Format { ..plate_96, capacity: 0, dead_volume: 0 },
    Format { ..plate_96, dead_volume: -1 },
    Format { ..plate_96, dead_volume: 201 },
  )

  var stack = Stack.new()
  expect stack.add_plate(format) fails :bad_format
}

test "an oversized plate is refused with the limit, and uses up no plate number" {
  most = Int.max_value()
  var stack = Stack.new()
  for (rows, columns) in [(1025, 1), (1, 1025), (200_000, 10_000), (most, most)] {
    expect stack.add_plate(Format { ..plate_96, rows, columns }) fails :bad_format
  }

  expect describe(:bad_format).contains("1024")
  expect stack.add_plate(Format { ..plate_96, rows: 1024, columns: 1024 }) == 0
}

test "a plate at the edge of what's possible is accepted, and its last well can be filled" {
  most = Int.max_value()
  format = each(
    Format { rows: 1, columns: 1, capacity: 1, dead_volume: 0 },
    Format { ..plate_96, dead_volume: 200 },
    Format { rows: 1024, columns: 1024, capacity: most, dead_volume: most },
  )

  var stack = stack_of([format])
  last = Well { plate: 0, row: format.rows - 1, column: format.columns - 1 }
  stack.fill(last, format.capacity, [])
  expect stack.contents(:well(last)).reachable == format.capacity - format.dead_volume
}

test "a well outside the stack is refused" {
  well = each(
    Well { ..a1, plate: -1 },
    Well { ..a1, plate: 1 },
    Well { ..a1, row: -1 },
    Well { ..a1, row: 8 },
    Well { ..a1, column: -1 },
    Well { ..a1, column: 12 },
  )

  var stack = stack_of([plate_96])
  expect stack.fill(well, 1, []) fails :no_such_well(well)
  expect stack.contents(:well(well)) fails :no_such_well(well)
}

test "liquid that's too low for a tip is still there, and mixes with what's added" {
  var stack = stack_of([plate_96])
  stack.fill(a1, 4, dyed(40))
  expect stack.contents(:well(a1)) == Contents { volume: 4, reachable: 0, portions: dyed(40) }

  stack.fill(a1, 96, salted(3) + dyed(2))
  expect stack.contents(:well(a1))
    == Contents { volume: 100, reachable: 90, portions: dyed(42) + salted(3) }
}

test "a well can be filled to the brim, and no further" {
  var stack = stack_of([plate_96])
  stack.fill(a1, 150, [])
  expect stack.fill(a1, 51, []) fails :overflow(Shortfall { well: a1, wanted: 51, available: 50 })
  stack.fill(a1, 50, [])
  expect stack.contents(:well(a1)).volume == 200
}

test "an impossible liquid is refused" {
  var stack = stack_of([plate_96])
  expect stack.fill(a1, -1, []) fails :bad_liquid
  expect stack.fill(a1, 0, dyed(1)) fails :bad_liquid
}

test "any number can name an ingredient" {
  portions =
    [Int.min_value(), -1, 0, Int.max_value()].map(ingredient => Portion { ingredient, amount: 8 })
  var stack = stack_of([plate_96])
  stack.fill(a1, 100, portions.reversed())
  expect stack.contents(:well(a1)).portions == portions
}

test "an amount of 0 needs no volume, but still counts as listing its ingredient" {
  var stack = stack_of([plate_96])
  expect stack.fill(a1, 0, dyed(0)) == 1
  expect stack.fill(a1, 5, dyed(0) + dyed(1)) fails :bad_liquid
}

test "a stack's totals have to fit in an Int" {
  most = Int.max_value()
  var stack = stack_of([Format { ..plate_96, capacity: most }])
  stack.fill(a1, most - 1, dyed(most))
  expect stack.fill(a2, 2, []) fails :too_large
  expect stack.fill(a2, 1, dyed(1)) fails :too_large
  stack.fill(a2, 1, [])
}

expect describe(:overflow(Shortfall { well: a2, wanted: 51, available: 50 }))
  == "plate 0, row 0, column 1 has room for 50, not 51"

// ---- Transfers ----

test "a transfer carries its share of the dye, to a well or to the waste" {
  var stack = stack_of([plate_96])
  stack.fill(a1, 100, dyed(1000))
  stack.fill(a2, 90, [])
  stack.transfer(a1, :well(a2), 10)
  stack.transfer(a2, :waste, 30)
  expect stack.held(:well(a1)) == (90, 900)
  expect stack.held(:well(a2)) == (70, 70)
  expect stack.contents(:waste) == Contents { volume: 30, reachable: 0, portions: dyed(30) }
}

test "a single transfer passes its volume on as it is, however large, and refuses a negative one" {
  most = Int.max_value()
  var stack = stack_of([Format { ..plate_96, capacity: most }])
  stack.fill(a1, most, dyed(most))
  expect stack.transfer(a1, :well(a2), -1) fails :negative_volume
  stack.transfer(a1, :well(a2), most - 10)
  expect stack.held(:well(a1)) == (10, 10) and stack.held(:well(a2)) == (most - 10, most - 10)
}

test "a transfer whose last move is refused changes nothing" {
  var stack = stack_of([plate_96])
  stack.fill(a1, 100, dyed(1000))
  stack.fill(a3, 195, [])
  before = copy stack
  first = Move { from: a1, to: :well(a2), volume: 50 }
  expect stack.transfer_all([first, Move { from: a1, to: :waste, volume: 41 }]) fails :overdraw(_)
  expect stack.transfer_all([first, Move { from: a1, to: :well(a3), volume: 6 }]) fails :overflow(_)
  expect stack == before
}

test "a bad draw is reported before an earlier bad dispense" {
  var stack = stack_of([plate_96])
  stack.fill(a1, 100, [])
  stack.fill(a2, 195, [])
  first = Move { from: a1, to: :well(a2), volume: 50 }
  last = Move { from: a1, to: :waste, volume: 41 }
  short = Shortfall { well: a1, wanted: 41, available: 40 }
  for to in [a2, Well { ..a1, row: 8 }] {
    expect stack.transfer_all([Move { ..first, to: :well(to) }, last]) fails :overdraw(short)
  }

  over = Shortfall { well: a2, wanted: 50, available: 5 }
  expect stack.transfer_all([first, Move { ..last, volume: 40 }]) fails :overflow(over)
}

test "two full wells can trade liquid, and neither gets its own back" {
  var stack = stack_of([plate_96])
  stack.fill(a1, 200, dyed(1000))
  stack.fill(a2, 200, [])
  stack.transfer_all([
    Move { from: a1, to: :well(a2), volume: 50 },
    Move { from: a2, to: :well(a1), volume: 50 },
  ])
  expect stack.held(:well(a1)) == (200, 750) and stack.held(:well(a2)) == (200, 250)
}

test "tips that share a well can't round one unit of dye into two" {
  var stack = stack_of([Format { ..plate_96, dead_volume: 0 }])
  stack.fill(a1, 100, dyed(3))
  stack.transfer_all([a2, a3].map(to => Move { from: a1, to: :well(to), volume: 50 }))
  expect [a1, a2, a3].map(well => stack.held(:well(well))) == [(0, 0), (50, 2), (50, 1)]
}

test "a transfer from a well to itself leaves it as it was" {
  var stack = stack_of([plate_96])
  stack.fill(a1, 200, dyed(7))
  stack.transfer(a1, :well(a1), 190)
  expect stack.held(:well(a1)) == (200, 7)
}

// ---- Columns and whole plates ----

test "one short or full well stops a whole column, or a whole plate" {
  var stack =
    stack_of([plate_96, plate_96, Format { rows: 1, columns: 1, capacity: 9600, dead_volume: 0 }])
  stack.fill(Well { ..a1, plate: 2 }, 9600, dyed(96_000))
  stack.copy_plate(2, 0, :all, :all, 100)
  short = Well { plate: 0, row: 7, column: 11 }
  full = Well { plate: 1, row: 7, column: 0 }
  stack.transfer(short, :waste, 50)
  stack.fill(full, 180, [])
  before = copy stack

  expect stack.copy_plate(0, 1, :all, :all, 41) fails :overdraw(Shortfall {
    well: short,
    wanted: 41,
    available: 40,
  })

  expect stack.transfer_column(
    Column { plate: 0, column: 3 },
    Column { plate: 1, column: 0 },
    :all,
    21,
  ) fails :overflow(Shortfall { well: full, wanted: 21, available: 20 })
  expect stack.transfer_column(
    Column { plate: 0, column: 3 },
    Column { plate: 1, column: 12 },
    :all,
    1,
  ) fails :no_such_well(_)
  expect stack == before

  stack.copy_plate(0, 1, :all, :all, 20)
  expect stack.held(:well(short)) == (30, 300) and stack.held(:well(full)) == (200, 200)
}

test "each tip rounds by itself, so a whole plate can get none of the dye" {
  var stack = stack_of([
    Format { rows: 1, columns: 1, capacity: 1_000_000, dead_volume: 0 },
    Format { ..plate_96, rows: 32, columns: 48 },
  ])

  stack.fill(a1, 1_000_000, dyed(4000))
  stack.copy_plate(0, 1, :all, :all, 100)
  for row in 0..32 {
    for column in 0..48 {
      well = Well { plate: 1, row, column }
      expect stack.held(:well(well)) == (100, 0) and stack.contributors(well) == [a1]
    }
  }

  expect stack.held(:well(a1)) == (846_400, 4000)
}

test "one copy can pool rows and spread columns" {
  var stack = stack_of([
    Format { ..plate_96, rows: 2, columns: 1 },
    Format { ..plate_96, rows: 1, columns: 2 },
  ])

  b1 = Well { ..a1, row: 1 }
  stack.fill(a1, 100, dyed(1000))
  stack.fill(b1, 100, salted(500))
  stack.copy_plate(0, 1, :all, :all, 20)
  for well in [a1, a2] {
    expect stack.contents(:well(Well { ..well, plate: 1 }))
      == Contents { volume: 40, reachable: 30, portions: dyed(200) + salted(100) }
  }

  expect stack.contents(:well(a1)) == Contents { volume: 60, reachable: 50, portions: dyed(600) }
  expect stack.contents(:well(b1)) == Contents { volume: 60, reachable: 50, portions: salted(300) }
}

test "a column transfer passes its volume on as it is, however large, and refuses a negative one" {
  volume = Int.max_value() / 2
  var stack = stack_of([Format { rows: 2, columns: 2, capacity: volume, dead_volume: 0 }])
  for row in 0..2 { stack.fill(Well { ..a1, row }, volume, dyed(row)) }
  (left, right) = (Column { plate: 0, column: 0 }, Column { plate: 0, column: 1 })
  expect stack.transfer_column(left, right, :all, -1) fails :negative_volume
  expect stack.transfer_column(left, right, :all, volume + 1) fails :overdraw(_)
  stack.transfer_column(left, right, :all, volume)
  for row in 0..2 {
    expect stack.held(:well(Well { ..a2, row })) == (volume, row)
  }
}

test "a plate copy passes its volume on as it is, however large, and refuses a negative one" {
  volume = Int.max_value() / 2
  strip = Format { rows: 1, columns: 2, capacity: volume, dead_volume: 0 }
  var stack = stack_of([strip, strip])
  for well in [a1, a2] { stack.fill(well, volume, dyed(well.column)) }
  expect stack.copy_plate(0, 1, :all, :all, -1) fails :negative_volume
  expect stack.copy_plate(0, 1, :all, :all, volume + 1) fails :overdraw(_)
  stack.copy_plate(0, 1, :all, :all, volume)
  for well in [a1, a2] {
    expect stack.held(:well(Well { ..well, plate: 1 })) == (volume, well.column)
  }
}

// ---- Concentrations and diluent ----

test "a concentration counts the liquid that a tip can't reach" {
  var stack = stack_of([plate_96])
  stack.fill(a1, 12, dyed(30))
  expect stack.concentration(a1, dye) == Concentration { amount: 30, volume: 12 }
  expect stack.concentration(a1, salt) == Concentration { amount: 0, volume: 12 }
  expect stack.concentration(a2, dye) fails :empty_well
  expect stack.concentration(Well { ..a1, row: 8 }, dye) fails :no_such_well(_)
}

test "diluent is rounded up, and once it's added no more is needed" {
  var stack = stack_of([plate_96])
  stack.fill(a1, 50, dyed(1000))
  target = Concentration { amount: 7, volume: 1 }
  expect stack.diluent_needed(a1, dye, target) == 93
  stack.fill(a1, 93, [])
  expect stack.diluent_needed(a1, dye, target) == 0
  stack.fill(a1, 1, [])
  expect stack.diluent_needed(a1, dye, target) fails :already_weaker
}

test "a target that diluent can't reach is refused" {
  var stack = stack_of([plate_96])
  stack.fill(a1, 50, dyed(2))
  expect stack.diluent_needed(a1, dye, per(1, 100)) == 150
  expect stack.diluent_needed(a1, dye, per(2, 201)) fails :overflow(Shortfall {
    well: a1,
    wanted: 151,
    available: 150,
  })

  expect stack.diluent_needed(a1, dye, per(1, Int.max_value())) fails :too_large
  expect stack.diluent_needed(a1, salt, per(1, 100)) fails :already_weaker
  expect stack.diluent_needed(a2, dye, per(1, 100)) fails :empty_well
  expect stack.diluent_needed(a1, dye, each(per(0, 1), per(1, 0), per(-1, -1))) fails :bad_target
}

// ---- Histories ----

test "a history goes back through each well to the fills, and leaves out what came later" {
  var stack = stack_of([plate_96])
  stack.fill(a1, 100, dyed(1000))
  stack.transfer(a1, :well(a2), 50)
  stack.fill(a1, 7, [])
  expect stack.transfer(a1, :well(a2), 500) fails :overdraw(_)
  expect stack.transfer(a2, :well(a3), 20) == 4
  stack.transfer(a1, :well(a2), 5)

  expect stack.history_of(a3) == [
    Addition { step: 1, from: none, to: a1, volume: 100, portions: dyed(1000) },
    Addition { step: 2, from: a1, to: a2, volume: 50, portions: dyed(500) },
    Addition { step: 4, from: a2, to: a3, volume: 20, portions: dyed(200) },
  ]
  expect stack.contributors(a3) == [a1, a2] and stack.contributors(a1) == []
  expect stack.history_of(Well { ..a1, plate: 1 }) fails :no_such_well(_)
  expect stack.contributors(Well { ..a1, plate: 1 }) fails :no_such_well(_)
}

test "a well forgets its past when it's drawn dry, but not while a dead volume is left" {
  dead_volume = each(0, 10)
  var stack = stack_of([Format { ..plate_96, dead_volume }])
  stack.fill(a1, 100, [])
  stack.transfer(a1, :well(a2), 50)
  stack.transfer(a2, :waste, 50 - dead_volume)
  stack.fill(a2, 30, [])
  expect stack.contributors(a2) == if dead_volume == 0 { [] } else { [a1] }
}

test "a well that's drawn dry into itself keeps its history" {
  var stack = stack_of([Format { ..plate_96, dead_volume: 0 }])
  stack.fill(a1, 100, dyed(1000))
  stack.transfer(a1, :well(a2), 40)
  stack.transfer(a2, :well(a2), 40)
  expect stack.held(:well(a2)) == (40, 400) and stack.contributors(a2) == [a1]
  expect stack.history_of(a2) == [
    Addition { step: 1, from: none, to: a1, volume: 100, portions: dyed(1000) },
    Addition { step: 2, from: a1, to: a2, volume: 40, portions: dyed(400) },
    Addition { step: 3, from: a2, to: a2, volume: 40, portions: dyed(400) },
  ]
}

test "liquid doesn't pass through a well within one transfer" {
  var stack = stack_of([plate_96])
  for well in [a1, a2] { stack.fill(well, 100, []) }
  stack.transfer_all([
    Move { from: a1, to: :well(a2), volume: 5 },
    Move { from: a2, to: :well(a3), volume: 5 },
  ])
  expect stack.contributors(a3) == [a2]
}

test "a move of nothing contributes nothing" {
  var stack = stack_of([plate_96])
  stack.fill(a1, 100, [])
  stack.transfer(a1, :well(a2), 0)
  stack.fill(a2, 0, [])
  expect stack.history_of(a2) == []
}

test "liquid that goes back and forth has each move listed once" {
  var stack = stack_of([plate_96])
  stack.fill(a1, 100, [])
  for _ in 0..100 {
    stack.transfer(a1, :well(a2), 50)
    stack.transfer(a2, :well(a1), 40)
    stack.transfer(a2, :well(a1), stack.contents(:well(a2)).reachable)
  }

  expect stack.contributors(a1) == [a2] and stack.history_of(a1).size == 300
}
