// A shortcut to a well's contributors, which never changes the answer.
//
// A well that's often mixed or topped up has a long history with few sources, and every well that's
// drawn from it shares that history. So some entries get a summary, where a search can stop.

part of history

// `by_entry` has an item for each of the history's entries. `reads` adds up those of every search
// that has made a summary.
type Summaries { by_entry: List<Summary> = [], reads: Reads = 0 }
  claim every at, summary in @by_entry {
    if summary is :not_yet(backlog) { backlog.depth <= at + 1 }
  }

type Summary =
  | not_yet(Backlog)
  // The wells that the moves in the entry's history came from. The box keeps other entries small.
  | sources(Box<List<Well>>)

// `depth` is the longest run of entries with no summary that ends at this one, and `most_sources`
// is the size of the largest summary behind those.
data Backlog { depth: Int = 0, most_sources: Int = 0 }

// A count of the entries and summarized sources that were read. No real one comes near 64 bits, but
// all that's proved of a search is that it reads at most 2^48 lists of 2^48, which needs 128.
type Reads = i128

// The wells that the moves behind a link came from, and the work that it took to find them.
data Search { sources: Set<Well>, reads: Reads }

// A run of up to this many entries is quick to read, and isn't worth a summary's time or memory.
// Any number gives the same answers. A larger one makes fewer summaries, and longer searches.
const short_run = 16

// Summaries are put off once they've taken this many reads for each entry. Otherwise spreading a
// large pool over many wells could copy its list for each of them.
const reads_per_entry = 4

// Whether no summary is wrong, or out of date.
spec fn Summaries.are_right_for(self, entries: [Entry]) -> Bool {
  @by_entry.size == entries.size and every at, summary in @by_entry {
    if summary is :sources(wells) {
      every source: Well { wells.value.has(source) == comes_from(entries, at, source) }
    }
  }
}

// Makes room for a new entry that has these links.
fn Summaries.add_entry(edit self, onto: Size?, out_of: Size?) {
  proved require is_below(onto, @by_entry.size) and is_below(out_of, @by_entry.size)

  (kept, brought) = (@backlog_at(onto), @backlog_at(out_of))
  @by_entry.push(:not_yet(Backlog {
    depth: max(kept.depth, brought.depth) + 1,
    most_sources: max(kept.most_sources, brought.most_sources),
  }))
}

fn Summaries.backlog_at(self, link: Size?) -> Backlog {
  proved require is_below(link, @by_entry.size)

  at = link else return Backlog {}
  match @by_entry[at] {
    :not_yet(backlog) => backlog
    :sources(wells) => Backlog { most_sources: wells.value.size }
  }
}

// A summary is only worth making if it saves reading more than its own size, and more than a short
// run.
fn Backlog.is_due(self) -> Bool { @depth > max(@most_sources, short_run) }

// Summarizes those of the linked entries that are due.
fn Summaries.make_if_due(edit self, entries: [Entry], links: [Size?]) {
  proved require link_backward(entries) and @are_right_for(entries)
  proved require every link in links { is_below(link, entries.size) }
  claim @are_right_for(entries)

  for link in links {
    if @reads > reads_per_entry * entries.size { return }
    if link is some(at) and @by_entry[at] is :not_yet(backlog) and backlog.is_due() {
      search = @search(entries, at)
      @by_entry[at] = :sources(Box.of(search.sources.keys()))
      @reads += search.reads
    }
  }
}

// A search reads the entry itself, and each well in any summary of it.
fn Summary.reads(self) -> Reads {
  if self is :sources(wells) { 1 + wells.value.size } else { 1 }
}

// Walks back from a link as `History.ancestry` does, but no further than an entry with a summary.
fn Summaries.search(self, entries: [Entry], link: Size?) -> Search {
  proved require link_backward(entries) and @are_right_for(entries)
  proved require is_below(link, entries.size)
  claim terminates
  claim every source: Well {
    result.sources.has(source) == comes_from(entries, link, source)
  }

  claim 0 <= result.reads <= entries.size * (1 + Size.max_items())

  var seen = Set<Size>(), pending = List<Size>(), sources = Set<Well>(), reads: Reads = 0
  if link is some(top) { pending.push(top) }
  while pending.pop() is some(at) {
    decreases (entries.size - seen.size, pending.size)
    invariant every found in seen { leads_to(entries, link, found) }
    invariant every found in pending { leads_to(entries, link, found) }
    invariant is_met(link, seen.keys(), pending)
    invariant @are_followed_or_summarized(entries, seen.keys(), pending)
    invariant every source: Well {
      sources.has(source) == any found in seen { @names(entries, found, source) }
    }

    invariant 0 <= reads <= seen.size * (1 + Size.max_items())

    if seen.has(at) { continue }
    seen.add(at)
    proof pigeonhole_in_range(seen.keys(), found => found, 0, entries.size)
    proof links_lead_on(entries, link, at)
    reads += @by_entry[at].reads()
    if entries[at].addition.from is some(from) { sources.add(from) }
    match @by_entry[at] {
      :not_yet(_) => entries[at].push_links(edit pending)
      :sources(wells) => sources.extend(wells.value)
    }
  }

  prove every source: Well { sources.has(source) == comes_from(entries, link, source) } by {
    no_source_is_missed(self, entries, link, seen.keys(), source)
    no_source_is_made_up(self, entries, link, seen.keys(), source)
  }

  Search { sources, reads }
}
