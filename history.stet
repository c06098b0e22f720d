// Remembers how each well's mixture came to be.

import ./layout { Well }
import ./liquids { Liquids }
import ./mixture { Mixture, Portion }
import ./tips { Tip }

// Liquid that went into a well. `step` is the number that the fill or the transfer returned, and
// `from` is none for a fill. `portions` is what that volume carried.
pub data Addition { step: Int, from: Well?, to: Well, volume: Int, portions: List<Portion> }

// `onto` is the latest entry of what was already in the well, and `out_of` is that of the source
// when the tip drew from it. So what the source got afterward isn't part of this history.
type Entry { addition: Addition, onto: Size?, out_of: Size? }

// `latest` has an entry for each well that isn't dry.
pub type History { entries: List<Entry>, latest: Map<Well, Size>, steps: Int }

pub fn History.new() -> History { History { entries: [], latest: Map(), steps: 0 } }

// Returns the fill's step number.
pub fn History.record_fill(edit self, well: Well, liquid: Mixture) -> Int {
  @steps += 1
  @append(none, well, liquid, none)
  @steps
}

// Returns the transfer's step number. `left` is what's in the wells while the tips are full.
pub fn History.record_transfer(edit self, tips: [Tip], left: Liquids) -> Int {
  @steps += 1
  sources: List<Size?> = tips.map(tip => @latest.get(tip.move.from))

  // Nothing of a well's past is left once it has been drawn dry.
  for tip in tips {
    if left.volume(:well(tip.move.from)) == 0 { @latest.swap_remove(tip.move.from) }
  }

  for at, tip in tips {
    if tip.move.to is :well(to) { @append(tip.move.from, to, tip.liquid, sources[at]) }
  }

  @steps
}

fn History.append(edit self, from: Well?, to: Well, liquid: Mixture, out_of: Size?) {
  if liquid.volume == 0 { return }

  addition = Addition { step: @steps, from, to, volume: liquid.volume, portions: liquid.portions() }
  onto = @latest.put(to, @entries.size)
  @entries.push(Entry { addition, onto, out_of })
}

fn History.entry(self, at: Size) -> read Entry {
  @entries.get(at) else panic("an entry is never removed")
}

// Returns the positions of the entries behind a well's mixture, each once, in no particular order.
// It's a loop because a history can be far deeper than the caller's stack.
fn History.ancestry(self, well: Well) -> List<Size> {
  var seen = Set<Size>(), pending = List<Size>()
  if @latest.get(well) is some(latest) { pending.push(latest) }
  while pending.pop() is some(at) {
    if seen.has(at) { continue }
    seen.add(at)
    entry = @entry(at)
    if entry.onto is some(onto) { pending.push(onto) }
    if entry.out_of is some(out_of) { pending.push(out_of) }
  }

  seen.keys()
}

pub fn History.additions(self, well: Well) -> List<Addition> {
  @ancestry(well).sorted().map(at => @entry(at).addition)
}

pub fn History.contributors(self, well: Well) -> List<Well> {
  var sources = Set<Well>()
  for at in @ancestry(well) {
    if @entry(at).addition.from is some(from) and from != well { sources.add(from) }
  }

  sources.keys().sorted_by(source => (source.plate, source.row, source.column))
}
