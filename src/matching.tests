import ./samples { row, snapshot_of }

fn monuments(peer_rows: Count) -> Matching {
  rows = [row("2", "pikk"), row("1", "pikk"), row("3", "lai"), row("4", "vene")]
  Matching(snapshot_of(rows), peer_rows)
}

fn Page.describe(self) -> Text {
  @matches.map(found => "{found.key}/{found.id}x{found.peer_rows}").join(" ")
}

test "a key that's repeated on both sides, and across batches, makes every pair" {
  var matching = monuments(9)
  expect matching.confirm(Map.of_pairs([("pikk", 2), ("uus", 5)])) == ["pikk"]
  expect matching.confirm(Map.of_pairs([("pikk", 1), ("lai", 1)])) == ["pikk", "lai"]
  expect matching.tally == Tally { keys: 2, records: 3, pairs: 7 }

  var release = matching.finish()
  page = release.next_page()
  expect page.describe() == "lai/3x1 pikk/1x3 pikk/2x3" and not page.more
}

test "a key has to match exactly" {
  var matching = monuments(1)
  key: JoinKey = each("pik", "pikk ", "Pikk", "pikk\u{0}", "pikk1")
  expect matching.confirm(Map.of_pairs([(key, 1)])).is_empty()
}

test "a page can end inside a key, and the last one says so" {
  var matching = monuments(2)
  _ = matching.confirm(Map.of_pairs([("pikk", 1), ("lai", 1)]))
  var release = matching.finish()
  limits = each(PageLimits { matches: 2 }, PageLimits { bytes: 14 })

  first = release.next_page(limits)
  expect first.describe() == "lai/3x1 pikk/1x1" and first.more
  second = release.next_page(limits)
  expect second.describe() == "pikk/2x1" and not second.more
}

test "a peer can't name more rows than it said it has" {
  var matching = monuments(3)
  _ = matching.confirm(Map.of_pairs([("pikk", 2)]))
  expect matching.confirm(Map.of_pairs([("pikk", 2)])) fails :too_many_rows
}
