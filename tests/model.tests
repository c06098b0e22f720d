// Runs generated protocols on a Stack and on a slow, plain model, which shares no code with it. The
// model carries a whole history along with each drop, and lines plates up by where their wells lie.

import ../dilution { Concentration }
import ../history { Addition }
import ../layout { Format, Move, Place, Well }
import ../mixture { Portion }
import ../patterns { Column, Lanes }
import ../plates { Contents, Stack }

// The plates are tiny, so that steps often meet. The last two don't line up with each other.
const formats = [
  Format { rows: 1, columns: 1, capacity: 60, dead_volume: 3 },
  Format { rows: 2, columns: 2, capacity: 16, dead_volume: 0 },
  Format { rows: 4, columns: 2, capacity: 12, dead_volume: 1 },
  Format { rows: 1, columns: 3, capacity: 9, dead_volume: 0 },
]

const ingredient_count = 2

// `behind` has the positions in the log of all that went into this liquid.
data Liquid { volume: Int = 0, amounts: [Int; 2] = [0, 0], behind: Set<Int> = Set() }

data Model {
  wells: Map<Well, Liquid>,
  waste: Liquid = Liquid {},
  log: List<Addition> = [],
  steps: Int = 0,
}

fn all_wells() -> List<Well> {
  var wells = List<Well>()
  for plate, format in formats {
    for column in 0..format.columns {
      for row in 0..format.rows { wells.push(Well { plate, row, column }) }
    }
  }

  wells
}

fn Liquid.portions(self) -> List<Portion> {
  List
    .filled_by(ingredient_count, ingredient => Portion { ingredient, amount: @amounts[ingredient] })
    .filter(portion => portion.amount > 0)
}

fn Liquid.mix_in(edit self, other: Liquid) {
  @volume += other.volume
  for ingredient in 0..ingredient_count { @amounts[ingredient] += other.amounts[ingredient] }
  @behind.add_all(other.behind)
}

// Tries every whole number, and keeps the closest. Of two that tie, it keeps the even one.
fn nearest(amount: Int, part: Int, whole: Int) -> Int {
  List.filled_by(amount + 1, n => n).min_by(n => ((n * whole - amount * part).abs(), n % 2))
    else panic("0 is tried")
}

// Returns false if the well overflows.
fn Model.pour(edit self, from: Well?, to: Well, liquid: Liquid) -> Bool {
  if liquid.volume == 0 { return true }
  @wells[to].mix_in(liquid)
  @wells[to].behind.add(@log.size)
  @log.push(Addition { step: @steps, from, to, volume: liquid.volume, portions: liquid.portions() })
  @wells[to].volume <= formats[to.plate].capacity
}

// This and `transferred` return none for a step that has to be refused.
fn Model.filled(self, well: Well, liquid: Liquid) -> Model? {
  if liquid.volume == 0 and liquid.amounts != [0, 0] { return none }
  var next = Model { ..self, steps: @steps + 1 }
  if next.pour(none, well, liquid) { next } else { none }
}

fn Model.transferred(self, moves: [Move]) -> Model? {
  var next = Model { ..self, steps: @steps + 1 }, tips = List<(Move, Liquid)>()
  for move in moves {
    if move.volume == 0 { continue }
    edit source = next.wells[move.from]
    if source.volume - move.volume < formats[move.from.plate].dead_volume { return none }
    var tip = Liquid { volume: move.volume, behind: source.behind }
    for ingredient in 0..ingredient_count {
      tip.amounts[ingredient] = nearest(source.amounts[ingredient], move.volume, source.volume)
      source.amounts[ingredient] -= tip.amounts[ingredient]
    }

    source.volume -= move.volume
    if source.volume == 0 { source.behind.clear() }
    tips.push((move, tip))
  }

  for (move, tip) in tips {
    match move.to {
      :well(to) => if not next.pour(move.from, to, tip) { return none }
      :waste => next.waste.mix_in(tip)
    }
  }

  next
}

// Every plate is 12 long on each side. Two lanes are paired if the narrower starts inside the
// wider, as many of its own widths along as the offset says.
fn are_paired(a: Int, a_count: Int, b: Int, b_count: Int, lanes: Lanes) -> Bool {
  if a_count > b_count { return are_paired(b, b_count, a, a_count, lanes) }
  along = b * (12 / b_count) - a * (12 / a_count)
  0 <= along < 12 / a_count and (lanes == :all or lanes == :only(along / (12 / b_count)))
}

fn lines_up(a_count: Int, b_count: Int) -> Bool { a_count % b_count == 0 or b_count % a_count == 0 }

// Returns none if the plates' rows don't line up, or no wells are paired.
fn paired_moves(
  from_plate: Int,
  to_plate: Int,
  rows: Lanes,
  volume: Int,
  has_columns: fn(Int, Int) -> Bool,
) -> List<Move>? {
  from_rows = formats[from_plate].rows
  to_rows = formats[to_plate].rows
  var pairs = List<(Well, Well)>()
  for from in all_wells().filter(well => well.plate == from_plate) {
    for to in all_wells().filter(well => well.plate == to_plate) {
      if are_paired(from.row, from_rows, to.row, to_rows, rows)
          and has_columns(from.column, to.column) {
        pairs.push((from, to))
      }
    }
  }

  if pairs.is_empty() or not lines_up(from_rows, to_rows) { return none }
  pairs.sort_by(((from, to)) => (from.column, to.column, from.row, to.row))
  pairs.map(((from, to)) => Move { from, to: :well(to), volume })
}

type WellNumber = Int where 0 <= it < 16
type PlateNumber = Int where 0 <= it < 4
type Volume = Int where 0 <= it <= 8
type Amount = Int where 0 <= it <= 40
type Offset = Int where 0 <= it <= 2
data Hop { from: WellNumber, to: WellNumber?, volume: Volume }

type Step =
  | fill(WellNumber, Volume, Amount, Amount)
  | transfer(Hop)
  | transfer_all(Hop, Hop, Hop)
  | column(WellNumber, WellNumber, Offset?, Volume)
  | copy_plate(PlateNumber, PlateNumber, Offset?, Offset?, Volume)

fn Hop.move(self) -> Move {
  to: Place = if @to is some(number) { :well(all_wells()[number]) } else { :waste }
  Move { from: all_wells()[@from], to, volume: @volume }
}

fn lanes_of(offset: Offset?) -> Lanes {
  if offset is some(n) { :only(n) } else { :all }
}

fn Model.after(self, step: Step) -> Model? {
  match step {
    :fill(well, volume, a, b) => @filled(all_wells()[well], Liquid { volume, amounts: [a, b] })
    :transfer(hop) => @transferred([hop.move()])
    :transfer_all(a, b, c) => @transferred([a.move(), b.move(), c.move()])
    :column(from_number, to_number, rows, volume) => {
      (from, to) = (all_wells()[from_number], all_wells()[to_number])
      @transferred(
        try paired_moves(
          from.plate,
          to.plate,
          lanes_of(rows),
          volume,
          (a, b) => a == from.column and b == to.column,
        )
      )
    }
    :copy_plate(from, to, rows, columns, volume) => {
      (from_count, to_count) = (formats[from].columns, formats[to].columns)
      if not lines_up(from_count, to_count) { return none }
      @transferred(
        try paired_moves(
          from,
          to,
          lanes_of(rows),
          volume,
          (a, b) => are_paired(a, from_count, b, to_count, lanes_of(columns)),
        )
      )
    }
  }
}

fn column_of(number: WellNumber) -> Column {
  Column { plate: all_wells()[number].plate, column: all_wells()[number].column }
}

fn run(edit stack: Stack, step: Step) -> Int {
  match step {
    :fill(well, volume, a, b) => stack.fill(all_wells()[well], volume, [
      Portion { ingredient: 1, amount: b },
      Portion { ingredient: 0, amount: a },
    ])
    :transfer(hop) => stack.transfer(hop.move().from, hop.move().to, hop.volume)
    :transfer_all(a, b, c) => stack.transfer_all([a.move(), b.move(), c.move()])
    :column(from, to, rows, volume) =>
      stack.transfer_column(column_of(from), column_of(to), lanes_of(rows), volume)
    :copy_plate(from, to, rows, columns, volume) =>
      stack.copy_plate(from, to, lanes_of(rows), lanes_of(columns), volume)
  }
}

// Adds a unit at a time. It returns none if the well is empty, would overflow, or is so weak that
// it would meet the target with a unit less.
fn diluent_by_drops(liquid: Liquid, capacity: Int, target: Concentration) -> Int? {
  var volume = 0
  while liquid.amounts[0] * target.volume > target.amount * volume { volume += 1 }
  if 0 < liquid.volume <= volume <= capacity { volume - liquid.volume } else { none }
}

fn expect_same(stack: Stack, model: Model) {
  expect stack.contents(:waste)
    == Contents { volume: model.waste.volume, reachable: 0, portions: model.waste.portions() }
  for well, liquid in model.wells {
    format = formats[well.plate]
    reachable = max(liquid.volume - format.dead_volume, 0)
    expect stack.contents(:well(well))
      == Contents { volume: liquid.volume, reachable, portions: liquid.portions() }

    history = liquid.behind.keys().sorted().map(at => model.log[at])
    expect stack.history_of(well) == history
    sources =
      all_wells().filter(other => other != well and history.any(addition => addition.from == other))
    expect stack.contributors(well) == sources.sorted_by(other => (other.plate, other.row))

    target = Concentration { amount: 3, volume: 2 }
    quoted: Int? = stack.diluent_needed(well, 0, target) catch _ { none }
    expect quoted == diluent_by_drops(liquid, format.capacity, target)
  }
}

test "a stack agrees with a plain model" (steps: List<Step>, starts_wet: Bool) {
  var stack = Stack.new(), model = Model { wells: Map.of(all_wells(), well => (well, Liquid {})) }
  for format in formats { _ = stack.add_plate(format) }

  // From dry plates, most transfers would be refused.
  fills: List<Step> =
    List.filled_by(if starts_wet { 16 } else { 0 }, well => :fill(well, 5, 2 * well, well % 3))
  for step in fills + steps {
    number: Int? = run(edit stack, step) catch _ { none }
    next = model.after(step)
    expect number == next?.steps
    if next is some(changed) { model = changed }
  }

  expect_same(stack, model)
}
