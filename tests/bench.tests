// Makes the same calls on a Stack and on the plain model, and compares them after each.

import ../dilution { Concentration }
import ../layout { Format, Well }
import ../normalization { Recipe }
import ../plates { Contents, Stack }
import ../problem { Problem }
import ./model { Call, Liquid, Model, diluent_by_drops, ingredients }
import ./pairing { Pairing, normalize_pairing, preview_pairing }

// The plates are tiny, so that steps often meet. The last two don't line up with each other.
const small_formats = [
  Format { rows: 1, columns: 1, capacity: 60, dead_volume: 3 },
  Format { rows: 2, columns: 2, capacity: 16, dead_volume: 0 },
  Format { rows: 4, columns: 2, capacity: 12, dead_volume: 1 },
  Format { rows: 1, columns: 3, capacity: 9, dead_volume: 0 },
]

pub fn all_wells() -> List<Well> {
  var wells = List<Well>()
  for plate, format in small_formats {
    for column in 0..format.columns {
      for row in 0..format.rows { wells.push(Well { plate, row, column }) }
    }
  }

  wells
}

const missing_wells = [
  Well { plate: 1, row: 2, column: 0 },
  Well { plate: 2, row: 0, column: -1 },
  Well { plate: 3, row: 0, column: 3 },
  Well { plate: 4, row: 0, column: 0 },
]

pub const named_wells: List<Well> = all_wells() + missing_wells

pub data Bench { stack: Stack, model: Model }

// Each well holds `scale` times what it does in `small_formats`.
pub fn Bench.new(scale: Int) -> Bench {
  formats = small_formats.map(format => Format {
    ..format,
    capacity: format.capacity * scale,
    dead_volume: format.dead_volume * scale,
  })

  var stack = Stack.new()
  for format in formats { _ = stack.add_plate(format) }
  Bench { stack, model: Model { formats, wells: Map.of(all_wells(), well => (well, Liquid {})) } }
}

type Answer = done(Int) | refused(Problem)

// Compares the answers to a call, and all that can be read after it.
pub fn Bench.compare(edit self, call: Call) {
  expected = {
    @model = @model.after(call)
    Answer.done(@model.steps)
  } catch problem {
    :refused(problem)
  }

  answer = Answer.done(run(edit @stack, call)) catch problem { :refused(problem) }
  expect answer == expected
  expect_same(@stack, @model)
}

pub fn run(edit stack: Stack, call: Call) -> Int {
  match call {
    :fill(well, liquid) => stack.fill(well, liquid.volume, liquid.all_portions().reversed())
    :transfer(move) => stack.transfer(move.from, move.to, move.volume)
    :transfer_all(moves) => stack.transfer_all(moves)
    :column(from, to, rows, volume) => stack.transfer_column(from, to, rows, volume)
    :copy_plate(from, to, rows, columns, volume) =>
      stack.copy_plate(from, to, rows, columns, volume)
  }
}

// Compares a preview and then the call with the model. Returns a word for each thing that happened.
pub fn Bench.compare_normalization(edit self, pairing: Pairing, recipe: Recipe) -> List<Text> {
  expected = @model.normalize(pairing, recipe) catch problem {
    expect preview_pairing(@stack, pairing, recipe) fails problem
    expect normalize_pairing(edit @stack, pairing, recipe) fails problem
    expect_same(@stack, @model)
    return [
      match problem {
        :overdraw(_) => "overdraw"
        :overflow(_) => "overflow"
        :diluent_too_strong => "diluent_too_strong"
        :destination_not_empty(_) => "destination_not_empty"
        :diluent_has_ingredient(_) => "diluent_has_ingredient"
        :no_such_well(_) => "no_such_well"
        :bad_target => "bad_target"
        else => "plates"
      },
    ]
  }

  expect preview_pairing(@stack, pairing, recipe) == expected.lines
  expect normalize_pairing(edit @stack, pairing, recipe) == expected
  expect_same(@stack, @model)
  expected.lines.map(line => match line.outcome {
    :skipped(reason) => "{reason.name}"
    :made(mix) => if mix.diluent_volume == 0 { "neat" } else { "diluted" }
  })
}

fn expect_same(stack: Stack, model: Model) {
  expect stack.contents(:waste)
    == Contents { volume: model.waste.volume, reachable: 0, portions: model.waste.portions() }
  for well, liquid in model.wells {
    format = model.formats[well.plate]
    reachable = max(liquid.volume - format.dead_volume, 0)
    expect stack.contents(:well(well))
      == Contents { volume: liquid.volume, reachable, portions: liquid.portions() }

    history = liquid.behind.keys().sorted().map(at => model.log[at])
    expect stack.history_of(well) == history
    sources =
      all_wells().filter(other => other != well and history.any(addition => addition.from == other))
    expect stack.contributors(well) == sources.sorted_by(other => (other.plate, other.row))

    target = Concentration { amount: 3, volume: 2 }
    quoted: Int? = stack.diluent_needed(well, ingredients[0], target) catch _ { none }
    expect quoted == diluent_by_drops(liquid, format.capacity, target)
  }

  for well in missing_wells {
    expect stack.contents(:well(well)) fails :no_such_well(well)
    expect stack.history_of(well) fails :no_such_well(well)
    expect stack.contributors(well) fails :no_such_well(well)
  }
}
