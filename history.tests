fn nth_well(column: Int) -> Well { Well { plate: 0, row: 0, column } }

// Records a move that leaves its source wet.
fn History.record_move(edit self, from: Int, to: Int) {
  link = @latest.get(nth_well(from))
  @summaries.make_if_due(@entries, [link])
  @append(nth_well(from), nth_well(to), Mixture.of(1, []) else panic("it's plain diluent"), link)
}

fn History.summarized_sources(self) -> Int {
  @summaries.by_entry.sum(summary => if summary is :sources(wells) { wells.value.size } else { 0 })
}

test "a summary doesn't give a well what its source got later" {
  var history = History.new()
  for bottle in 1..=100 {
    history.record_move(bottle, 0)
    history.record_move(0, 100 + bottle)
  }

  expect history.summarized_sources() > 0
  for bottle in 1..=100 {
    expect history.contributors(nth_well(100 + bottle)) == List.filled_by(bottle + 1, nth_well)
  }
}

test "a pool that's spread and then mixed isn't listed again for every well" {
  var history = History.new()
  for sample in 1..=500 { history.record_move(sample, 0) }
  for well in 501..=1000 {
    history.record_move(0, well)
    for _ in 0..20 { history.record_move(well, well) }
  }

  expect history.summarized_sources() == 500
}

// Pooled in pairs, the history is too shallow for a summary until each well has been mixed.
test "summaries are put off when many wells need a large one at once" {
  var history = History.new()
  for well in reverse 2..512 { history.record_move(well, well / 2) }
  for well in 512..1012 {
    history.record_move(1, well)
    history.record_move(well, well)
  }

  expect 1000 < history.summarized_sources() <= 5 * history.entries.size
}
