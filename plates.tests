const dye = 1
const salt = 2
const plate_96 = Format { rows: 8, columns: 12, capacity: 200, dead_volume: 10 }

const a1 = Well { plate: 0, row: 0, column: 0 }
const a2 = Well { plate: 0, row: 0, column: 1 }

fn stack_of(formats: [Format]) -> Stack {
  var stack = Stack.new()
  for format in formats { _ = stack.add_plate(format) }
  stack
}

fn dyed(amount: Int) -> List<Portion> { [Portion { ingredient: dye, amount }] }

test "plates are numbered from 0, and start empty" {
  var stack = Stack.new()
  expect stack.add_plate(plate_96) == 0 and stack.add_plate(plate_96) == 1
  nothing = Contents { volume: 0, reachable: 0, portions: [] }
  expect stack.contents(:well(Well { plate: 1, row: 7, column: 11 })) == nothing
  expect stack.contents(:waste) == nothing
}

test "an impossible plate is refused" {
  format = each(
    Format { ..plate_96, rows: 0 },
    Format { ..plate_96, columns: 0 },
    Format { ..plate_96, capacity: 0, dead_volume: 0 },
    Format { ..plate_96, dead_volume: -1 },
    Format { ..plate_96, dead_volume: 201 },
  )

  var stack = Stack.new()
  expect stack.add_plate(format) fails :bad_format
}

test "a well outside the stack is refused" {
  well = each(
    Well { ..a1, plate: -1 },
    Well { ..a1, plate: 1 },
    Well { ..a1, row: -1 },
    Well { ..a1, row: 8 },
    Well { ..a1, column: -1 },
    Well { ..a1, column: 12 },
  )

  var stack = stack_of([plate_96])
  expect stack.fill(well, 1, []) fails :no_such_well(well)
  expect stack.contents(:well(well)) fails :no_such_well(well)
}

test "liquid that's too low for a tip is still there, and mixes with what's added" {
  var stack = stack_of([plate_96])
  stack.fill(a1, 4, dyed(40))
  expect stack.contents(:well(a1)) == Contents { volume: 4, reachable: 0, portions: dyed(40) }

  salted = Portion { ingredient: salt, amount: 3 }
  stack.fill(a1, 96, [salted] + dyed(2))
  expect stack.contents(:well(a1))
    == Contents { volume: 100, reachable: 90, portions: dyed(42) + [salted] }
}

test "a well can be filled to the brim, and no further" {
  var stack = stack_of([plate_96])
  stack.fill(a1, 150, [])
  expect stack.fill(a1, 51, []) fails :overflow(Shortfall { well: a1, wanted: 51, available: 50 })
  stack.fill(a1, 50, [])
  expect stack.contents(:well(a1)).volume == 200
}

test "an impossible liquid is refused" {
  var stack = stack_of([plate_96])
  expect stack.fill(a1, -1, []) fails :bad_liquid
  expect stack.fill(a1, 0, dyed(1)) fails :bad_liquid
}

test "a stack's totals have to fit in an Int" {
  most = Int.max_value()
  var stack = stack_of([Format { ..plate_96, capacity: most }])
  stack.fill(a1, most - 1, dyed(most))
  expect stack.fill(a2, 2, []) fails :too_large
  expect stack.fill(a2, 1, dyed(1)) fails :too_large
  stack.fill(a2, 1, [])
}

expect describe(:overflow(Shortfall { well: a2, wanted: 51, available: 50 }))
  == "plate 0, row 0, column 1 has room for 50, not 51"
