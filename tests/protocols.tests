// Checks that a Stack agrees with the plain model, over generated protocols.

import random
import ./bench { Bench }
import ./generators { Step, likely_call, normalize_at_random, normalize_into_loaded_wells }

test "a stack agrees with a plain model" (steps: List<Step>, starts_wet: Bool) {
  // From dry plates, most transfers would be refused.
  fills: List<Step> =
    List.filled_by(if starts_wet { 16 } else { 0 }, well => :fill(well, 5, 2 * well, well % 3))
  var bench = Bench(1)
  for step in fills + steps { bench.compare(step.call()) }
}

// Generated lists are short and often refused, so their histories stay shallow.
test "a long protocol agrees with the model, at any scale" (seed: u64) {
  set_time_limit(120s)
  scale = each(1, 1_000_000, 1 << 49)
  var bench = Bench(scale), rng = random.new(seed)
  for _ in 0..120 { bench.compare(likely_call(bench.model, edit rng, scale)) }
  expect bench.model.steps >= 30
}

test "normalizations agree with the model, at any scale" (seed: u64) {
  set_time_limit(120s)
  _ = normalize_at_random(seed, each(1, 1_000_000, 1 << 49), 20)
}

// The two that need a loaded destination are reached further down.
test "generated normalizations reach every kind of line and refusal" {
  expect normalize_at_random(1, 1, 500).keys().sorted() == [
    "bad_target", "destination_not_empty", "diluent_too_strong", "diluted", "empty", "neat",
    "no_such_well", "overdraw", "overflow", "plates", "too_little", "too_strong", "too_weak",
  ]
}

test "normalizations into loaded wells agree with the model, at any scale" (seed: u64) {
  set_time_limit(120s)
  _ = normalize_into_loaded_wells(seed, each(1, 1_000_000, 1 << 49), 10)
}

test "generated normalizations reach loaded wells, and each of their refusals" {
  happened = normalize_into_loaded_wells(1, each(1, 1 << 49), 100)
  expect happened.has("topped_up") and happened.has("too_full")
  for word in ["destination_not_empty", "diluent_has_ingredient", "overflow", "overdraw"] {
    expect happened.has(word)
  }
}
