// Remembers how each well's mixture came to be.

part history_summaries, proofs/history, proofs/history_summaries

import ./layout { Well }
import ./liquids { Liquids }
import ./mixture { Ingredient, Mixture, Portion, are_tidy, listed }
import ./tips { Tip }

// Liquid that went into a well. `step` is the number that the fill or the transfer returned, and
// `from` is none for a fill. `portions` is what that volume carried.
pub data Addition { step: Int, from: Well?, to: Well, volume: Int, portions: List<Portion> }

// A link is an entry's position, or none if there's no past. `onto` links to the latest entry
// of what was already in the well, and `out_of` to that of the source when the tip drew from it. So
// what the source got afterward isn't part of this history.
type Entry { addition: Addition, onto: Size?, out_of: Size? }

// `latest` has an entry for each well that isn't dry. `summaries` only makes `contributors` quick.
pub type History {
  entries: List<Entry>,
  latest: Map<Well, Size>,
  summaries: Summaries,
  pub readonly steps: Int,
}
  // Links lead to real entries, and only backward.
  claim link_backward(@entries)
  claim every well: Well { is_below(@latest.get(well), @entries.size) }
  claim @summaries.are_right_for(@entries)

spec fn is_below(link: Size?, limit: Int) -> Bool { (link else -1) < limit }

spec fn link_backward(entries: [Entry]) -> Bool {
  every at, entry in entries { is_below(entry.onto, at) and is_below(entry.out_of, at) }
}

// Whether following links from `link` can get to the entry at `at`.
spec fn leads_to(entries: [Entry], link: Size?, at: Int) -> Bool {
  decreases (link else -1) + 1
  claim if result { 0 <= at <= (link else -1) < entries.size }

  top = link else return false
  entry = entries.get(top) else return false
  top == at
    or (is_below(entry.onto, top) and leads_to(entries, entry.onto, at))
    or (is_below(entry.out_of, top) and leads_to(entries, entry.out_of, at))
}

// Whether following links from `link` can get to a move out of `source`.
spec fn comes_from(entries: [Entry], link: Size?, source: Well) -> Bool {
  any at, entry in entries {
    leads_to(entries, link, at) and entry.addition.from == source
  }
}

// Every addition to any well, oldest first.
pub spec fn History.log(self) -> [Addition] { @entries.map(entry => entry.addition) }

// Whether the addition at this position of the log is part of the well's history.
pub spec fn History.is_behind(self, well: Well, at: Int) -> Bool {
  leads_to(@entries, @latest.get(well), at)
}

pub spec fn History.has_past(self, well: Well) -> Bool { @latest.has(well) }

spec fn describes(addition: Addition, step: Int, from: Well?, to: Well, liquid: Mixture) -> Bool {
  addition.step == step
    and addition.from == from
    and addition.to == to
    and addition.volume == liquid.volume
    and are_tidy(addition.portions)
    and every ingredient: Ingredient {
      listed(addition.portions, ingredient) == liquid.amount(ingredient)
    }
}

// Whether this is `before` with one more step, a fill. Unless that had no volume, it's logged and
// joins the history of the well that was filled, and of no other.
pub spec fn History.is_after_fill(
  self,
  before: History,
  filled: Well,
  volume: Int,
  portions: [Portion],
) -> Bool {
  logged = before.log().size
  @steps == before.steps + 1
    and before.log().is_prefix_of(@log())
    and @log().size == logged + (if volume > 0 { 1 } else { 0 })
    and (every addition in @log()[logged..] {
      addition.step == @steps
        and addition.from is none
        and addition.to == filled
        and addition.volume == volume
        and are_tidy(addition.portions)
        and every ingredient: Ingredient {
          listed(addition.portions, ingredient) == listed(portions, ingredient)
        }
    })
    and every well: Well {
      every at: Size {
        @is_behind(well, at)
          == (before.is_behind(well, at) or (volume > 0 and well == filled and at == logged))
      }
    }
}

// The waste has no history, and a tip with no liquid leaves nothing in one.
spec fn deliveries(tips: [Tip]) -> [Tip] {
  tips.filter(tip => tip.move.to != :waste and tip.liquid.volume > 0)
}

// Whether this is `before` with one more step, which logs what each tip put into a well, in order.
pub spec fn History.has_logged(self, before: History, tips: [Tip]) -> Bool {
  @steps == before.steps + 1 and @extends(before, deliveries(tips))
}

spec fn History.extends(self, before: History, tips: [Tip]) -> Bool {
  before.entries.is_prefix_of(@entries)
    and @entries.size == before.entries.size + tips.size
    and every nth, tip in tips {
      tip.move.to is :well(to)
        and describes(
          @entries[before.entries.size + nth].addition,
          @steps,
          tip.move.from,
          to,
          tip.liquid,
        )
    }
}

// Whether a well's history is just what this step put into it, the histories that its sources had
// before the step, and its own, if any of its liquid stayed in it.
pub spec fn History.has_inherited(
  self,
  before: History,
  tips: [Tip],
  well: Well,
  has_kept_liquid: Bool,
) -> Bool {
  every at: Size {
    @is_behind(well, at)
      == if at >= before.log().size {
        @log().get(at) is some(addition) and addition.to == well
      } else {
        (has_kept_liquid and before.is_behind(well, at)) or any tip in tips {
          pours_into(tip, well) and before.is_behind(tip.move.from, at)
        }
      }
  }
}

pub spec fn pours_into(tip: Tip, well: Well) -> Bool {
  tip.move.to == :well(well) and tip.liquid.volume > 0
}

// Whether these are just the additions behind the well, each once, oldest first.
pub spec fn History.lists(self, well: Well, additions: [Addition]) -> Bool {
  any positions: List<Size> {
    positions.strictly_sorted((a, b) => a < b)
      and (every at: Size { positions.has(at) == @is_behind(well, at) })
      and additions.size == positions.size
      and every nth, at in positions { @log().get(at) == additions[nth] }
  }
}

// Whether a move out of `source` is part of the well's history.
pub spec fn History.has_passed_through(self, well: Well, source: Well) -> Bool {
  any at, addition in @log() { @is_behind(well, at) and addition.from == source }
}

// Whether the well's history has a fill that brought some of the ingredient.
pub spec fn History.explains(self, well: Well, ingredient: Ingredient) -> Bool {
  any at, addition in @log() { @is_behind(well, at) and brings(addition, ingredient) }
}

pub spec fn brings(addition: Addition, ingredient: Ingredient) -> Bool {
  addition.from is none and listed(addition.portions, ingredient) > 0
}

// Whether the wells go by plate, row and column, with none twice.
pub spec fn are_in_order(wells: [Well]) -> Bool {
  wells.strictly_sorted((a, b) => (a.plate, a.row, a.column) < (b.plate, b.row, b.column))
}

pub fn History.new() -> History {
  History { entries: [], latest: Map(), summaries: Summaries {}, steps: 0 }
}

// Returns the fill's step number.
pub fn History.record_fill(edit self, well: Well, liquid: Mixture) -> Int {
  claim result == @steps and @is_after_fill(old self, well, liquid.volume, liquid.portions())
  claim every other: Well {
    @has_past(other) == ((old self).has_past(other) or (other == well and liquid.volume > 0))
  }

  @steps += 1
  @append(none, well, liquid, none)
  @steps
}

// Returns the transfer's step number. `left` is what's in the wells while the tips are full.
pub fn History.record_transfer(edit self, tips: [Tip], left: Liquids) -> Int {
  proved require every well: Well {
    if @has_past(well) and left.volume(:well(well)) == 0 {
      any tip in tips { tip.move.from == well }
    }
  }

  spec before = old self
  claim result == @steps and @has_logged(before, tips)
  claim every well: Well {
    @has_inherited(before, tips, well, left.volume(:well(well)) > 0)
  }

  claim every well: Well {
    @has_past(well)
      == ((before.has_past(well) and left.volume(:well(well)) > 0)
        or any tip in tips { pours_into(tip, well) })
  }

  @steps += 1
  links: List<Size?> = tips.map(tip => @latest.get(tip.move.from))
  @summaries.make_if_due(@entries, links)

  // Nothing of a well's past is left once it has been drawn dry.
  for at, tip in tips {
    invariant every well: Well {
      is_dry = left.volume(:well(well)) == 0 and any done in tips[..at] { done.move.from == well }
      @latest.get(well) == if is_dry { none } else { before.latest.get(well) }
    }

    if left.volume(:well(tip.move.from)) == 0 { @latest.swap_remove(tip.move.from) }
  }

  for at, tip in tips {
    invariant @steps == before.steps + 1 and @extends(before, deliveries(tips[..at]))
    invariant every well: Well {
      @has_inherited(before, tips[..at], well, left.volume(:well(well)) > 0)
    }

    invariant every well: Well {
      @has_past(well)
        == ((before.has_past(well) and left.volume(:well(well)) > 0)
          or any done in tips[..at] { pours_into(done, well) })
    }

    prove every found: Size {
      leads_to(@entries, links[at], found) == before.is_behind(tip.move.from, found)
    } by {
      later_entries_change_nothing(before.entries, @entries, links[at], found)
    }

    if tip.move.to is :well(to) { @append(tip.move.from, to, tip.liquid, links[at]) }
  }

  @steps
}

fn History.append(edit self, from: Well?, to: Well, liquid: Mixture, out_of: Size?) {
  proved require is_below(out_of, @entries.size)
  spec before = old self
  claim @steps == before.steps
  claim if liquid.volume == 0 {
    identical(self, before)
  } else {
    @entries.size == before.entries.size + 1
      and before.entries.is_prefix_of(@entries)
      and describes(@entries[before.entries.size].addition, @steps, from, to, liquid)
  }

  claim every well: Well {
    @has_past(well) == (before.has_past(well) or (well == to and liquid.volume > 0))
  }

  claim every well: Well {
    every at: Size {
      @is_behind(well, at)
        == (before.is_behind(well, at)
          or (well == to
            and liquid.volume > 0
            and (at == before.entries.size or leads_to(before.entries, out_of, at))))
    }
  }

  if liquid.volume == 0 { return }

  addition = Addition { step: @steps, from, to, volume: liquid.volume, portions: liquid.portions() }
  onto = @latest.put(to, @entries.size)
  @entries.push(Entry { addition, onto, out_of })
  @summaries.add_entry(onto, out_of)
  proof later_entries_keep_sources(before.entries, @entries)
}

// Returns the positions of all the entries that a link leads to, each once, in no particular order.
// It's a loop because a history can be far deeper than the caller's stack.
fn History.ancestry(self, link: Size?) -> List<Size> {
  proved require is_below(link, @entries.size)
  claim terminates
  claim every at: Size { result.has(at) == leads_to(@entries, link, at) }
  claim every j in 0..result.size {
    every i in 0..j { result[i] != result[j] }
  }

  var seen = Set<Size>(), pending = List<Size>()
  if link is some(top) { pending.push(top) }
  while pending.pop() is some(at) {
    decreases (@entries.size - seen.size, pending.size)
    invariant every found in seen { leads_to(@entries, link, found) }
    invariant every found in pending { leads_to(@entries, link, found) }
    invariant is_met(link, seen.keys(), pending)
    invariant every found in seen { is_followed(@entries, found, seen.keys(), pending) }

    if seen.has(at) { continue }
    seen.add(at)
    proof pigeonhole_in_range(seen.keys(), found => found, 0, @entries.size)
    proof links_lead_on(@entries, link, at)
    @entries[at].push_links(edit pending)
  }

  proof nothing_is_missed(@entries, link, seen.keys())
  seen.keys()
}

fn Entry.push_links(self, edit pending: List<Size>) {
  if @onto is some(onto) { pending.push(onto) }
  if @out_of is some(out_of) { pending.push(out_of) }
}

pub fn History.additions(self, well: Well) -> List<Addition> {
  claim @lists(well, result)

  @ancestry(@latest.get(well)).sorted().map(at => @entries[at].addition)
}

pub fn History.contributors(self, well: Well) -> List<Well> {
  claim are_in_order(result)
  claim every source: Well {
    result.has(source) == (source != well and @has_passed_through(well, source))
  }

  var sources = @summaries.search(@entries, @latest.get(well)).sources
  sources.swap_remove(well)
  sources.keys().sorted_by(source => (source.plate, source.row, source.column))
}
