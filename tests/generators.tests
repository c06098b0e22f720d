// Makes up calls for a bench.

import random
import ../dilution { Concentration }
import ../layout { Move, Place, Well }
import ../normalization { Recipe, WellPair }
import ../patterns { Column, Lanes }
import ./bench { Bench, all_wells, named_wells, run }
import ./model { Call, Liquid, Model, ingredient_count, ingredients }
import ./pairing { Pairing }

// ---- Short protocols, which a failure shrinks ----

// Each of these ranges includes something that has to be refused.
pub type WellNumber = Int where 0 <= it < 20
pub type PlateNumber = Int where 0 <= it <= 4
pub type Volume = Int where -1 <= it <= 8
pub type Offset = Int where -1 <= it <= 2

pub type Amount = Int where 0 <= it <= 40
pub data Hop { from: WellNumber, to: WellNumber?, volume: Volume }

pub type Step =
  | fill(WellNumber, Volume, Amount, Amount)
  | transfer(Hop)
  | transfer_all(List<Hop>)
  | column(WellNumber, WellNumber, Offset?, Volume)
  | copy_plate(PlateNumber, PlateNumber, Offset?, Offset?, Volume)

fn Hop.move(self) -> Move {
  to: Place = if @to is some(number) { :well(named_wells[number]) } else { :waste }
  Move { from: named_wells[@from], to, volume: @volume }
}

fn lanes_of(offset: Offset?) -> Lanes {
  if offset is some(n) { :only(n) } else { :all }
}

fn column_of(well: Well) -> Column { Column { plate: well.plate, column: well.column } }

pub fn Step.call(self) -> Call {
  match self {
    :fill(well, volume, a, b) =>
      :fill(named_wells[well], Liquid { volume, amounts: [a, 0, 0, b, 0, 0] })
    :transfer(hop) => :transfer(hop.move())
    :transfer_all(hops) => :transfer_all(hops.map(hop => hop.move()))
    :column(from, to, rows, volume) =>
      :column(column_of(named_wells[from]), column_of(named_wells[to]), lanes_of(rows), volume)
    :copy_plate(from, to, rows, columns, volume) =>
      :copy_plate(from, to, lanes_of(rows), lanes_of(columns), volume)
  }
}

// ---- Long protocols ----

// Some of these moves take all that a tip can reach, so that wells run dry at any scale.
fn likely_move(model: Model, edit rng: random.Rng, scale: Int) -> Move {
  from = named_wells[rng.below(16)]
  to: Place = if rng.below(4) == 0 { :waste } else { :well(named_wells[rng.below(16)]) }
  reachable = max(model.wells[from].volume - model.formats[from.plate].dead_volume, 0)
  Move {
    from,
    to,
    volume: if rng.below(3) == 0 { reachable } else { rng.between(0, min(reachable, 2 * scale)) },
  }
}

fn likely_lanes(edit rng: random.Rng) -> Lanes {
  if rng.below(2) == 0 { :all } else { :only(rng.below(3) / 2) }
}

// Returns a call that has a good chance of going through.
pub fn likely_call(model: Model, edit rng: random.Rng, scale: Int) -> Call {
  (from, to) = (named_wells[rng.below(16)], named_wells[rng.below(16)])
  match rng.below(6) {
    0 | 1 => {
      var liquid = Liquid { volume: rng.between(1, 6 * scale) }
      for _ in 0..rng.below(4) {
        liquid.amounts[rng.below(ingredient_count)] =
          rng.between(1, if rng.below(2) == 0 { 3 } else { 40 * scale })
      }

      :fill(to, liquid)
    }
    2 => :transfer(likely_move(model, edit rng, scale))
    3 => :transfer_all(List.filled_by(rng.below(6), _ => likely_move(model, edit rng, scale)))
    4 => :column(column_of(from), column_of(to), likely_lanes(edit rng), rng.between(1, scale))
    else => :copy_plate(
      from.plate,
      to.plate,
      likely_lanes(edit rng),
      likely_lanes(edit rng),
      rng.between(1, scale),
    )
  }
}

// ---- Normalizations ----

// This is nearly always a well that exists, and often one that's wet or dry as asked.
fn likely_well(model: Model, edit rng: random.Rng, is_wet: Bool) -> Well {
  fitting = all_wells().filter(well => (model.wells[well].volume > 0) == is_wet)
  if rng.below(8) > 0 and rng.choice(fitting) is some(well) { return well }
  named_wells[rng.below(20)]
}

fn likely_pairing(model: Model, edit rng: random.Rng) -> Pairing {
  if rng.below(3) == 0 {
    return :plates(rng.below(5), rng.below(4), likely_lanes(edit rng), likely_lanes(edit rng))
  }

  :listed(List.filled_by(rng.below(5), _ => WellPair {
    sample: likely_well(model, edit rng, true),
    destination: likely_well(model, edit rng, false),
  }))
}

// Each round refills the trough and some other wells, normalizes, and may then start afresh.
pub fn normalize_at_random(seed: u64, scale: Int, rounds: Int) -> Set<Text> {
  var bench = Bench(scale), rng = random.new(seed), happened = Set<Text>()
  trough = named_wells[0]
  for _ in 0..rounds {
    buffer = [rng.below(3 * scale), 0, 0, rng.below(9 * scale), 0, 0]
    bench.compare(:fill(trough, Liquid { volume: rng.between(1, 20 * scale), amounts: buffer }))
    for _ in 0..2 {
      stock = [rng.below(30 * scale), 0, 5, 0, 0, rng.below(scale)]
      liquid = Liquid { volume: rng.between(1, 9 * scale), amounts: stock }
      bench.compare(:fill(named_wells[rng.between(1, 15)], liquid))
    }

    recipe = Recipe {
      diluent: if rng.below(4) > 0 { trough } else { named_wells[rng.below(20)] },
      ingredient: ingredients[if rng.below(8) > 0 { 0 } else { 3 }],
      target: Concentration { amount: rng.below(12 * scale), volume: rng.between(1, 6 * scale) },
      volume: rng.below(14 * scale),
    }

    happened.extend(bench.compare_normalization(likely_pairing(bench.model, edit rng), recipe))
    if rng.below(4) == 0 { bench = Bench(scale) }
  }

  happened
}

// The trough above nearly always has the ingredient, which rules out a loaded destination. Here it
// seldom does, and the samples on plate 1 go to plate 2, where about half of the wells are loaded.
fn loaded_bench(edit rng: random.Rng, scale: Int) -> Bench {
  var bench = Bench(scale)
  for well in all_wells().filter(well => well.plate <= 2) {
    traces = [if rng.below(12) == 0 { 1 } else { 0 }, rng.below(3 * scale), 0, 0, 0, 0]
    liquid = match well.plate {
      0 => Liquid { volume: rng.between(1, 40 * scale), amounts: traces }
      1 => Liquid { volume: 8 * scale, amounts: [rng.below(80 * scale), 0, 5, 0, 0, 0] }
      else => Liquid { volume: rng.between(1, 6) * scale, amounts: traces }
    }

    if well.plate < 2 or rng.below(2) == 0 {
      bench.model = bench.model.filled(well, liquid)
      _ = run(edit bench.stack, :fill(well, liquid))
    }
  }

  bench
}

// Returns a word for each thing that happened, and "topped_up" if a loaded well was made.
pub fn normalize_into_loaded_wells(seed: u64, scale: Int, rounds: Int) -> Set<Text> {
  var rng = random.new(seed), happened = Set<Text>()
  for _ in 0..rounds {
    var bench = loaded_bench(edit rng, scale)
    before = copy bench.model
    pairing: Pairing = if rng.below(3) == 0 {
      :plates(1, 2, likely_lanes(edit rng), :all)
    } else {
      :listed(List.filled_by(rng.between(1, 3), _ => WellPair {
        sample: named_wells[rng.between(1, 5)],
        destination: named_wells[rng.between(4, 12)],
      }))
    }

    recipe = Recipe {
      diluent: named_wells[if rng.below(6) > 0 { 0 } else { rng.between(5, 12) }],
      ingredient: ingredients[0],
      target: Concentration { amount: rng.between(1, 3), volume: 1 },
      volume: rng.between(4, 13) * scale,
    }

    happened.extend(bench.compare_normalization(pairing, recipe))
    for well, liquid in before.wells {
      if 0 < liquid.volume < bench.model.wells[well].volume { happened.add("topped_up") }
    }
  }

  happened
}
