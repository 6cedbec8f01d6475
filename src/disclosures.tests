fn entry(candidates: Int) -> Entry {
  request = Request {
    id: "r",
    peer: "trade",
    purpose: "licences",
    register: "monuments",
    version: 1,
  }

  Entry { at: Moment.epoch(), request, disclosed: :narrowed(Narrowed { candidates }) }
}

fn log_of(entries: [Entry]) -> DisclosureLog {
  var log = DisclosureLog.new()
  for each_entry in entries { log.append(each_entry) }
  log
}

test "the excerpts have every entry once and in order, however small they are" {
  entries = List.filled_by(each(0, 1, 5), i => entry(i))
  log = log_of(entries)
  max_bytes = each(1, json.encode(entry(0)).size, 400, 1 << 20)

  var excerpt = log.excerpt(0, max_bytes), found = copy excerpt.entries
  while excerpt.more {
    expect excerpt.next == found.size and not excerpt.entries.is_empty()
    excerpt = log.excerpt(Size(excerpt.next), max_bytes)
    found.extend(excerpt.entries)
  }

  expect found == entries and excerpt.next == entries.size
}

test "an excerpt from past the end is empty, and keeps its position" {
  expect log_of([entry(1)]).excerpt(9) == Excerpt { entries: [], next: 9, more: false }
}

test "a proposal's entry from before there were estimates reads back unchanged" {
  before = `{"type":"proposal","method":"keys","rows":4,"keys":3,"sample_hits":["pikk-1"]}`
  expect json.encode(json.decode<Disclosure>(before)) == before
}

// No code tries to rewrite the log, so nothing else would notice if this rule were weakened.
test "a log extends an earlier one only if no entry was changed or removed" {
  before = log_of([entry(1), entry(2)])
  var added = copy before, changed = copy before, removed = copy before
  added.append(entry(3))
  changed.entries.put(2, entry(3))
  removed.entries.remove(1)
  expect added.extends(before) and not changed.extends(before) and not removed.extends(before)
}
