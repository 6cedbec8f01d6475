fn trimmed(stored: Str, fields: [FieldName]) -> Text {
  Selection { fields: Set.of(fields) }.trim(stored).json()
}

test "a record keeps the listed members that it has, in stored order and as they're written" {
  stored = `{ "b" : 1.50 , "x":{"a":"},\"b\":"}, "\u0061" : [ "\u00f5 \ud800" , {} ] }`
  expect trimmed(stored, ["a", "b", "c"]) == `{"b":1.50,"\u0061":["\u00f5 \ud800",{}]}`
  expect trimmed(stored, ["x"]) == `{"x":{"a":"},\"b\":"}}`
  expect trimmed(stored, []) == `{}`
}

test "a record that isn't an object has no fields" {
  expect trimmed(each(`null`, `7`, `"a"`, `"{\"a\":1}"`, `["a",1]`, `[{"a":1}]`), ["a"]) == `{}`
}

test "a name with half a surrogate pair isn't taken for another" {
  expect trimmed(`{"\ud800":1}`, ["\u{fffd}"]) == `{}`
  expect trimmed(`{"\ufffd":1,"\\ud800":2}`, ["\u{fffd}", `\ud800`]) == `{"\ufffd":1,"\\ud800":2}`
}

test "the deepest and the largest records can be trimmed" {
  value = each("[".repeat(9_999) + "]".repeat(9_999), json.quote("x".repeat(65_521)))
  stored = `{"a":` + value + `,"\b":1}`
  expect trimmed(stored, ["a", "\u{8}"]) == stored
  expect trimmed(stored, ["\u{8}"]) == `{"\b":1}`
}
