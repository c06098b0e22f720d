// Lemmas for history.stet.

part of history

proof fn later_entries_change_nothing(entries: [Entry], longer: [Entry], link: Size?, at: Int) {
  require entries.is_prefix_of(longer) and is_below(link, entries.size)
  decreases (link else -1) + 1
  claim leads_to(longer, link, at) == leads_to(entries, link, at)

  if link is some(top) {
    entry = entries[top]
    if is_below(entry.onto, top) {
      later_entries_change_nothing(entries, longer, entry.onto, at)
    }

    if is_below(entry.out_of, top) {
      later_entries_change_nothing(entries, longer, entry.out_of, at)
    }
  }
}

proof fn later_entries_keep_sources(entries: [Entry], longer: [Entry]) {
  require entries.is_prefix_of(longer)
  claim every top: Size {
    every source: Well {
      if top < entries.size {
        comes_from(longer, top, source) == comes_from(entries, top, source)
      }
    }
  }
}

// Whether a walk has visited the entry that a link names, or is going to.
spec fn is_met(link: Size?, seen: [Size], pending: [Size]) -> Bool {
  at = link else return true
  seen.has(at) or pending.has(at)
}

// Whether a walk has met all that an entry links to.
spec fn is_followed(entries: [Entry], at: Size, seen: [Size], pending: [Size]) -> Bool {
  entries.get(at) is some(entry)
    and is_met(entry.onto, seen, pending)
    and is_met(entry.out_of, seen, pending)
}

// A walk that only follows links never leaves the history.
proof fn links_lead_on(entries: [Entry], link: Size?, at: Size) {
  require link_backward(entries) and leads_to(entries, link, at)
  decreases (link else -1) + 1
  claim every further: Int {
    if leads_to(entries, at, further) { leads_to(entries, link, further) }
  }

  claim if entries[at].onto is some(next) { leads_to(entries, link, next) }
  claim if entries[at].out_of is some(next) { leads_to(entries, link, next) }

  if link is some(top) and top != at {
    entry = entries[top]
    links_lead_on(
      entries,
      if leads_to(entries, entry.onto, at) { entry.onto } else { entry.out_of },
      at,
    )
  }
}

// A walk that has followed every link that it found has seen the whole history.
proof fn nothing_is_missed(entries: [Entry], link: Size?, seen: [Size]) {
  require link_backward(entries) and is_met(link, seen, [])
  require every found in seen { is_followed(entries, found, seen, []) }
  decreases (link else -1) + 1
  claim every at: Size {
    if leads_to(entries, link, at) { seen.has(at) }
  }

  if link is some(top) {
    nothing_is_missed(entries, entries[top].onto, seen)
    nothing_is_missed(entries, entries[top].out_of, seen)
  }
}

// The fill that explains an ingredient goes along with the liquid, whether that stays or moves.
pub proof fn explanations_are_inherited(
  before: History,
  after: History,
  tips: [Tip],
  well: Well,
  has_kept_liquid: Bool,
  ingredient: Ingredient,
) {
  require after.has_logged(before, tips)
    and after.has_inherited(before, tips, well, has_kept_liquid)
  claim if has_kept_liquid and before.explains(well, ingredient) {
    after.explains(well, ingredient)
  }

  claim every tip in tips {
    if pours_into(tip, well) and before.explains(tip.move.from, ingredient) {
      after.explains(well, ingredient)
    }
  }
}
