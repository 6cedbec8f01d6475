fn trimmed(stored: Str, fields: [FieldName]) -> Text {
  Selection { fields: Set.of(fields) }.trim(stored).json()
}

test "a record keeps the listed members that it has, in stored order and as they're written" {
  stored = `{ "b" : 1.50 , "x":{"a":"},\"b\":"}, "\u0061" : [ "\u00f5 \ud800" , {} ] }`
  expect trimmed(stored, ["a", "b", "c"]) == `{"b":1.50,"\u0061":["\u00f5 \ud800",{}]}`
  expect trimmed(stored, ["x"]) == `{"x":{"a":"},\"b\":"}}`
  expect trimmed(stored, []) == `{}`
}

test "a record that isn't an object has no fields" {
  expect trimmed(each(`null`, `7`, `"a"`, `"{\"a\":1}"`, `["a",1]`, `[{"a":1}]`), ["a"]) == `{}`
}

test "a name with half a surrogate pair isn't taken for another" {
  expect trimmed(`{"\ud800":1}`, ["\u{fffd}"]) == `{}`
  expect trimmed(`{"\ufffd":1,"\\ud800":2}`, ["\u{fffd}", `\ud800`]) == `{"\ufffd":1,"\\ud800":2}`
}

test "the deepest and the largest records can be trimmed" {
  value = each("[".repeat(9_999) + "]".repeat(9_999), json.quote("x".repeat(65_521)))
  stored = `{"a":` + value + `,"\b":1}`
  expect trimmed(stored, ["a", "\u{8}"]) == stored
  expect trimmed(stored, ["\u{8}"]) == `{"\b":1}`
}

fn meets(stored: Str, conditions: Str) -> Bool {
  Selection { conditions: json.decode_strict<Map<FieldName, Values>>(conditions) }.is_met_by(stored)
}

test "strings are compared once their escapes are read, and other values as they're written" {
  spellings: List<List<Text>> = [
    ["1"],
    ["1.0"],
    ["1e0"],
    ["1E0"],
    ["0"],
    ["-0"],
    ["9007199254740992"],
    ["9007199254740993"],
    [`"9007199254740993"`],
    ["true"],
    ["false"],
    ["null"],
    [`"null"`],
    [`""`],
    [`"1"`, `"\u0031"`],
    [`"õ/𝄞"`, `"\u00F5\/\ud834\udd1e"`],
  ]

  for i, held in spellings {
    for j, listed in spellings {
      expect meets(`{"a" : ` + held[0] + " }", `{"\u0061":[` + listed[listed.size - 1] + "]}")
        == (i == j)
      expect meets(`{"\u0061":` + held[held.size - 1] + "}", `{"a":[` + listed[0] + "]}")
        == (i == j)
    }
  }
}

test "a field that's missing, nested or no listable value meets no condition" {
  stored = each(
    `{}`,
    `null`,
    `[{"a":1}]`,
    `{"b":{"a":1}}`,
    `{"a":[1]}`,
    `{"a":{}}`,
    `{"a":"\ud800"}`,
    `{"a":"` + "x".repeat(257) + `"}`,
  )

  expect not meets(stored, `{"a":[1,null,"","\ufffd","` + "x".repeat(256) + `"]}`)
  expect meets(stored, `{}`)
}
