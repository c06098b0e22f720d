// Lemmas for history.stet.

part of history

proof fn later_entries_change_nothing(entries: [Entry], longer: [Entry], link: Size?, at: Int) {
  require entries.is_prefix_of(longer) and is_below(link, entries.size)
  decreases (link else -1) + 1
  claim leads_to(longer, link, at) == leads_to(entries, link, at)

  if link is some(top) {
    entry = entries[top]
    if is_below(entry.onto, top) {
      later_entries_change_nothing(entries, longer, entry.onto, at)
    }

    if is_below(entry.out_of, top) {
      later_entries_change_nothing(entries, longer, entry.out_of, at)
    }
  }
}

// Whether a walk has visited the entry that a link names, or is going to.
spec fn is_met(link: Size?, seen: Set<Size>, pending: [Size]) -> Bool {
  at = link else return true
  seen.has(at) or pending.has(at)
}

// A walk that only follows links never leaves the history.
proof fn links_lead_on(history: History, link: Size?, at: Size) {
  require leads_to(history.entries, link, at)
  decreases (link else -1) + 1
  claim if history.entries[at].onto is some(next) { leads_to(history.entries, link, next) }
  claim if history.entries[at].out_of is some(next) { leads_to(history.entries, link, next) }

  if link is some(top) and top != at {
    entry = history.entries[top]
    links_lead_on(
      history,
      if leads_to(history.entries, entry.onto, at) { entry.onto } else { entry.out_of },
      at,
    )
  }
}

// A walk that has followed every link that it found has seen the whole history.
proof fn nothing_is_missed(history: History, link: Size?, seen: Set<Size>) {
  require is_met(link, seen, [])
  require every found in seen {
    history.entries.get(found) is some(entry)
      and is_met(entry.onto, seen, [])
      and is_met(entry.out_of, seen, [])
  }

  decreases (link else -1) + 1
  claim every at: Size {
    if leads_to(history.entries, link, at) { seen.has(at) }
  }

  if link is some(top) {
    nothing_is_missed(history, history.entries[top].onto, seen)
    nothing_is_missed(history, history.entries[top].out_of, seen)
  }
}

// The fill that explains an ingredient goes along with the liquid, whether that stays or moves.
pub proof fn explanations_are_inherited(
  before: History,
  after: History,
  tips: [Tip],
  well: Well,
  has_kept_liquid: Bool,
  ingredient: Ingredient,
) {
  require after.has_logged(before, tips)
    and after.has_inherited(before, tips, well, has_kept_liquid)
  claim if has_kept_liquid and before.explains(well, ingredient) {
    after.explains(well, ingredient)
  }

  claim every tip in tips {
    if pours_into(tip, well) and before.explains(tip.move.from, ingredient) {
      after.explains(well, ingredient)
    }
  }
}
