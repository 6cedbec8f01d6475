import ./samples { row, snapshot_of }

fn monuments(peer_rows: Count) -> Matching {
  rows = [row("2", "pikk"), row("1", "pikk"), row("3", "lai"), row("4", "vene")]
  Matching(snapshot_of(rows), peer_rows)
}

fn Page.describe(self) -> Text {
  @matches.map(found => "{found.key}/{found.id}x{found.peer_rows}").join(" ")
}

test "a key that's repeated on both sides, and across batches, makes every pair" {
  var matching = monuments(9)
  expect matching.confirm(Map.of_pairs([("pikk", 2), ("uus", 5)])) == ["pikk"]
  expect matching.confirm(Map.of_pairs([("pikk", 1), ("lai", 1)])) == ["pikk", "lai"]
  expect matching.tally == Tally { keys: 2, records: 3, pairs: 7 }

  var release = matching.finish()
  page = release.next_page()
  expect page.describe() == "lai/3x1 pikk/1x3 pikk/2x3" and not page.more
}

test "a key has to match exactly" {
  var matching = monuments(1)
  key: JoinKey = each("pik", "pikk ", "Pikk", "pikk\u{0}", "pikk1")
  expect matching.confirm(Map.of_pairs([(key, 1)])).is_empty()
}

test "a page can end inside a key, and the last one says so" {
  var matching = monuments(2)
  _ = matching.confirm(Map.of_pairs([("pikk", 1), ("lai", 1)]))
  var release = matching.finish()
  limits = each(PageLimits { matches: 2 }, PageLimits { bytes: 14 })

  first = release.next_page(limits)
  expect first.describe() == "lai/3x1 pikk/1x1" and first.more
  second = release.next_page(limits)
  expect second.describe() == "pikk/2x1" and not second.more
}

test "a peer can't name more rows than it said it has" {
  var matching = monuments(3)
  matching.deduct_rows(Map.of_pairs([("pikk", 2)]))
  expect matching.deduct_rows(Map.of_pairs([("pikk", 2)])) fails :too_many_rows
  expect matching.deduct_rows(Map.of_pairs([("pikk", 1)])) succeeds
}

// ## Against a plain join

type Letter = a | b | c | d
type Few = Int where 1 <= it <= 4
type FewBytes = Int where 1 <= it <= 60

test "the counts and the pages agree with a plain join, however small a page is" (
  ours: List<Letter>,
  batches: List<Map<Letter, Few>>,
  page_matches: Few,
  page_bytes: FewBytes,
) {
  // The ids have no padding, so their order isn't the one that they were added in.
  rows = List.filled_by(ours.size, i => row("{i}", ours[i].name))
  var matching = Matching(snapshot_of(rows), 1_000_000), theirs = List<Text>()
  var expected = List<(Text, Text, Int)>()
  for batch in batches {
    named = Batch.of_pairs(batch.map((key, repeats) => (JoinKey(key.name), Repeats(repeats))))
    expect matching.confirm(named) == named.keys().filter(key => rows.any(held => held.key == key))

    for key, repeats in batch { theirs.grow_by(repeats, key.name) }
    expected = rows
      .filter(held => theirs.has(held.key))
      .map(held => (held.key, held.id, theirs.count(key => key == held.key)))
    expect matching.tally == Tally {
      keys: Set.of(expected.map(found => found.0)).size,
      records: expected.size,
      pairs: expected.sum(found => found.2),
    }
  }

  var release = matching.finish(), released = List<(Text, Text, Int)>()
  loop {
    page = release.next_page(PageLimits { matches: page_matches, bytes: page_bytes })
    expect page.matches.size <= page_matches
    expect page.matches.is_empty() == expected.is_empty()
    for found in page.matches {
      expect found.record.text() == `"record of ` + found.id + `"`
      released.push((found.key, found.id, found.peer_rows))
    }

    if not page.more { break }
  }

  expect released == expected.sorted()
}
