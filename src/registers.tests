import ./samples { registers_of, row }

test "a register is shared with its latest partners alone" {
  var registers = Registers.new()
  registers.share("monuments", ["tax", "trade"])
  registers.share("monuments", ["trade"])
  expect registers.is_shared_with("monuments", "trade")
  expect not registers.is_shared_with("monuments", "tax")
  expect not registers.is_shared_with("land", "trade")
}

test "filters are on at first, and only a share that names the setting changes it" {
  var registers = registers_of([row("1", "a")])
  expect registers.snapshot_for("monuments", "trade").allows_filters

  for are_on in [false, true] {
    registers.share("monuments", ["trade"], are_on)
    registers.share("monuments", ["tax"])
    registers.share("land", ["tax"], not are_on)
    _ = registers.update("monuments", [], [])
    expect registers.snapshot_for("monuments", "tax").allows_filters == are_on
    expect registers.has_filters_off("land") == are_on
  }
}

test "a snapshot doesn't see later updates" {
  var registers = registers_of([row("1", "a"), row("2", "b")])
  before = registers.snapshot_for("monuments", "trade")
  expect registers.update("monuments", ["1"], [row("2", "c")]) == 2

  expect before.version == 1 and before.row_count() == 2
  expect before.next_with("a", none)?.record.text() == `"record of 1"`
  expect before.count_with("c") == 0
}

test "registers don't see each other's rows" {
  var registers = registers_of([row("1", "a")])
  registers.share("monuments-2", ["trade"])
  _ = registers.update("monuments-2", ["1"], [row("2", "a"), row("3", "b")])

  snapshot = registers.snapshot_for("monuments", "trade")
  expect (snapshot.version, snapshot.row_count(), snapshot.key_count) == (1, 1, 1)
  expect snapshot.count_with("a") == 1 and snapshot.fingerprints().size == 1
  expect snapshot.next_with("a", "1") is none
}

test "an update removes before it puts, its later row wins, and even an empty one is a version" {
  var registers = registers_of([row("1", "a")])
  expect registers.update("monuments", ["1", "9"], [row("1", "b"), row("1", "c")]) == 2
  expect registers.update("monuments", [], []) == 3

  snapshot = registers.snapshot_for("monuments", "trade")
  expect (snapshot.row_count(), snapshot.key_count, snapshot.count_with("c")) == (1, 1, 1)
}

type Letter = a | b | c
type Step = put(Letter, Letter) | remove(Letter)

test "a register's counts agree with a plain map of ids to keys" (steps: List<Step>) {
  var registers = registers_of([]), model = Map<Letter, Letter>()
  for step in steps {
    match step {
      :put(id, key) => {
        _ = registers.update("monuments", [], [row(id.name, key.name)])
        model[id] = key
      }
      :remove(id) => {
        _ = registers.update("monuments", [id.name], [])
        model.swap_remove(id)
      }
    }
  }

  snapshot = registers.snapshot_for("monuments", "trade")
  expect snapshot.row_count() == model.size
  expect snapshot.key_count == Set.of(model.values()).size
  expect snapshot.fingerprints().size == snapshot.key_count
  for key in Letter.all {
    expect snapshot.count_with(key.name) == model.values().count(held => held == key)
  }
}
