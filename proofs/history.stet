// Lemmas for history.stet.

part of history

proof fn later_entries_change_nothing(entries: [Entry], longer: [Entry], link: Size?, at: Int) {
  require entries.is_prefix_of(longer) and is_below(link, entries.size)
  decreases (link else -1) + 1
  claim leads_to(longer, link, at) == leads_to(entries, link, at)

  if link is some(top) {
    entry = entries[top]
    if is_below(entry.onto, top) {
      later_entries_change_nothing(entries, longer, entry.onto, at)
    }

    if is_below(entry.out_of, top) {
      later_entries_change_nothing(entries, longer, entry.out_of, at)
    }
  }
}

proof fn later_entries_keep_sources(entries: [Entry], longer: [Entry]) {
  require entries.is_prefix_of(longer)
  claim every top: Size {
    every source: Well {
      if top < entries.size {
        comes_from(longer, top, source) == comes_from(entries, top, source)
      }
    }
  }
}

// Whether a walk has visited the entry that a link names, or is going to.
spec fn is_met(link: Size?, seen: [Size], pending: [Size]) -> Bool {
  at = link else return true
  seen.has(at) or pending.has(at)
}

// Whether a walk has met all that its entries link to, apart from the entries where it stops.
spec fn History.has_followed(
  self,
  seen: [Size],
  pending: [Size],
  stops_at_summaries: Bool,
) -> Bool {
  every found in seen {
    (stops_at_summaries and @summaries.get(found) is some(:sources(_)))
      or (@entries.get(found) is some(entry)
        and is_met(entry.onto, seen, pending)
        and is_met(entry.out_of, seen, pending))
  }
}

// Whether an entry is a move out of `source`, or has it in its summary.
spec fn History.names(self, at: Size, source: Well) -> Bool {
  (@entries.get(at) is some(entry) and entry.addition.from == source)
    or (@summaries.get(at) is some(:sources(wells)) and wells.value.has(source))
}

// A walk that only follows links never leaves the history.
proof fn links_lead_on(history: History, link: Size?, at: Size) {
  require leads_to(history.entries, link, at)
  decreases (link else -1) + 1
  claim every further: Int {
    if leads_to(history.entries, at, further) { leads_to(history.entries, link, further) }
  }

  claim if history.entries[at].onto is some(next) { leads_to(history.entries, link, next) }
  claim if history.entries[at].out_of is some(next) { leads_to(history.entries, link, next) }

  if link is some(top) and top != at {
    entry = history.entries[top]
    links_lead_on(
      history,
      if leads_to(history.entries, entry.onto, at) { entry.onto } else { entry.out_of },
      at,
    )
  }
}

// A walk that has followed every link that it found has seen the whole history.
proof fn nothing_is_missed(history: History, link: Size?, seen: [Size]) {
  require is_met(link, seen, []) and history.has_followed(seen, [], false)
  decreases (link else -1) + 1
  claim every at: Size {
    if leads_to(history.entries, link, at) { seen.has(at) }
  }

  if link is some(top) {
    nothing_is_missed(history, history.entries[top].onto, seen)
    nothing_is_missed(history, history.entries[top].out_of, seen)
  }
}

// A walk that stops at summaries still finds every source.
proof fn no_source_is_missed(history: History, link: Size?, seen: [Size], source: Well) {
  require is_met(link, seen, []) and history.has_followed(seen, [], true)
  decreases (link else -1) + 1
  claim if comes_from(history.entries, link, source) {
    any found in seen { history.names(found, source) }
  }

  if link is some(top) and history.summaries[top] is :not_yet(_) {
    no_source_is_missed(history, history.entries[top].onto, seen, source)
    no_source_is_missed(history, history.entries[top].out_of, seen, source)
  }
}

proof fn no_source_is_made_up(history: History, link: Size?, seen: [Size], source: Well) {
  require every found in seen { leads_to(history.entries, link, found) }
  claim every found in seen {
    if history.names(found, source) { comes_from(history.entries, link, source) }
  } by {
    links_lead_on(history, link, found)
  }
}

// The fill that explains an ingredient goes along with the liquid, whether that stays or moves.
pub proof fn explanations_are_inherited(
  before: History,
  after: History,
  tips: [Tip],
  well: Well,
  has_kept_liquid: Bool,
  ingredient: Ingredient,
) {
  require after.has_logged(before, tips)
    and after.has_inherited(before, tips, well, has_kept_liquid)
  claim if has_kept_liquid and before.explains(well, ingredient) {
    after.explains(well, ingredient)
  }

  claim every tip in tips {
    if pours_into(tip, well) and before.explains(tip.move.from, ingredient) {
      after.explains(well, ingredient)
    }
  }
}
