// Lemmas for history_summaries.stet.

part of history

// Whether a search has met all that its entries link to, apart from the entries where it stops.
spec fn Summaries.are_followed_or_summarized(
  self,
  entries: [Entry],
  seen: [Size],
  pending: [Size],
) -> Bool {
  every found in seen {
    @by_entry.get(found) is some(:sources(_)) or is_followed(entries, found, seen, pending)
  }
}

// Whether an entry is a move out of `source`, or has it in its summary.
spec fn Summaries.names(self, entries: [Entry], at: Size, source: Well) -> Bool {
  (entries.get(at) is some(entry) and entry.addition.from == source)
    or (@by_entry.get(at) is some(:sources(wells)) and wells.value.has(source))
}

// A walk that stops at summaries still finds every source.
proof fn no_source_is_missed(
  summaries: Summaries,
  entries: [Entry],
  link: Size?,
  seen: [Size],
  source: Well,
) {
  require link_backward(entries) and summaries.are_right_for(entries)
  require is_met(link, seen, []) and summaries.are_followed_or_summarized(entries, seen, [])
  decreases (link else -1) + 1
  claim if comes_from(entries, link, source) {
    any found in seen { summaries.names(entries, found, source) }
  }

  if link is some(top) and summaries.by_entry[top] is :not_yet(_) {
    no_source_is_missed(summaries, entries, entries[top].onto, seen, source)
    no_source_is_missed(summaries, entries, entries[top].out_of, seen, source)
  }
}

proof fn no_source_is_made_up(
  summaries: Summaries,
  entries: [Entry],
  link: Size?,
  seen: [Size],
  source: Well,
) {
  require link_backward(entries) and summaries.are_right_for(entries)
  require every found in seen { leads_to(entries, link, found) }
  claim every found in seen {
    if summaries.names(entries, found, source) { comes_from(entries, link, source) }
  } by {
    links_lead_on(entries, link, found)
  }
}
