// What a join asks for of each record, and whether a grant allows it.
// This is the only code that reads inside one.
import json { Json }
import ./values { Record }

pub type FieldName = Text where 1 <= it.size <= 256

// The names are in the order that they were given.
pub type Fields = Set<FieldName> where it.size <= 64, "may have at most 64 names"

// A number keeps its text, so 1 and 1.0 differ. A null is the none of a `Value?`.
pub type Value = text(ShortText) | number(ShortNumber) | bool(Bool)
pub type ShortText = Text where it.size <= 256
pub type ShortNumber = json.Number where it.source.size <= 256, "must be at most 256 bytes"

pub Value is Json { tag = :untagged }

pub type Values = List<Value?> where 1 <= it.size <= 100
pub type Conditions = Map<FieldName, Values> where it.size <= 16, "may have at most 16 fields"

// Without `fields`, records are whole.
pub data Selection { fields: Fields? = none, conditions: Conditions? = none }

// A join that doesn't ask for fields gets those that are granted.
pub fn Selection.under(self, grant: Fields?) -> Selection {
  Selection { ..self, fields: @fields else grant }
}

// Without a grant, every field is allowed. No list covers whole records.
pub fn Selection.is_covered_by(self, grant: Fields?) -> Bool {
  granted = grant else return true
  @fields is some(fields)
    and granted.has_all(fields)
    and (@conditions?.all((name, _) => granted.has(name)) else true)
}

pub fn Selection.has_conditions(self) -> Bool {
  @conditions is some(conditions) and not conditions.is_empty()
}

// Whether each field in the conditions has one of its values in a stored record.
pub fn Selection.is_met_by(self, stored: Str) -> Bool {
  conditions = @conditions else return true
  members = members_of(stored)
  conditions.all((name, values) => {
    members.any(member => member.name == name and is_one_of(member.value, values))
  })
}

// A value that no condition could list, such as an object, is none of them.
fn is_one_of(written: Str, values: [Value?]) -> Bool {
  json.try_decode<Value?>(written) is some(value)
    and values.has(value)
    and not json.has_lone_surrogate(written)
}

// Returns what the peer is sent for a stored record.
pub fn Selection.trim(self, stored: Str) -> Record {
  fields = @fields else return read_record(stored)
  object_of(members_of(stored).filter(member => fields.has(member.name)))
}

fn read_record(text: Str) -> Record {
  json.RawJson.read_json(text) else panic("a stored record is JSON, and so are its members")
}

fn object_of(members: [Member]) -> Record {
  read_record("\{" + members.map(member => member.written).join(",") + "}")
}

// A top-level member of a record. `written` is its name and its value, as they're stored.
data Member { name: Text, value: Str, written: Str }

// A record that isn't an object has no members.
fn members_of(stored: Str) -> List<Member> {
  var members = List<Member>(), parts = json.Parts.of(stored), start = 0
  while parts.next_member() is some((name, value)) {
    end = stored.size - parts.bytes_left()
    written = stored[start + stored[start..].find_or_end('"')..end]
    start = end

    // Half a surrogate pair is read as U+FFFD, and so could pass for a field that has that name.
    if not json.has_lone_surrogate(written[..written.size - value.size]) {
      members.push(Member { name, value, written })
    }
  }

  members
}
