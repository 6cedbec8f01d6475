// Builds the rows and registers that several modules' tests use.
import json
import ./registers { Registers, Snapshot }
import ./values { Row }

// Returns a row whose record names its id.
pub fn row(id: Str, key: Str) -> Row { Row { id, key, record: json.encode_raw("record of {id}") } }

// Returns a row whose record has this text.
pub fn row_holding(id: Str, key: Str, record: Str) -> Row {
  Row { id, key, record: json.RawJson.read_json(record) else panic("the record isn't JSON") }
}

// Returns registers in which "monuments" has these rows, and is shared with "trade".
pub fn registers_of(rows: [Row]) -> Registers {
  var registers = Registers.new()
  registers.share("monuments", ["trade"])
  _ = registers.update("monuments", [], rows)
  registers
}

pub fn snapshot_of(rows: [Row]) -> Snapshot {
  registers_of(rows).snapshot_for("monuments", "trade")
}
