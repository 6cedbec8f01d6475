// What a join asks for of each record, and whether a grant allows it.
// This is the only code that reads inside one.
import json { Json }
import ./values { Record }

pub type FieldName = Text where 1 <= it.size <= 256

// The names are in the order that they were given.
pub type Fields = Set<FieldName> where it.size <= 64, "may have at most 64 names"

// A number keeps its text, so 1 and 1.0 differ. A null is the none of a `Value?`.
pub type Value = text(ShortText) | number(ShortNumber) | bool(Bool)
pub type ShortText = Text where it.size <= 256
pub type ShortNumber = json.Number where it.source.size <= 256, "must be at most 256 bytes"

pub Value is Json { tag = :untagged }

pub type Values = List<Value?> where 1 <= it.size <= 100
pub type Conditions = Map<FieldName, Values> where it.size <= 16, "may have at most 16 fields"

// Without `fields`, records are whole.
pub data Selection { fields: Fields? = none, conditions: Conditions? = none }

// A join that doesn't ask for fields gets those that are granted.
pub fn Selection.under(self, grant: Fields?) -> Selection {
  Selection { ..self, fields: @fields else grant }
}

spec fn Selection.names(self, name: FieldName) -> Bool {
  @fields?.has(name) == true or @conditions?.has(name) == true
}

// Without a grant, every field is allowed. No list covers whole records.
pub fn Selection.is_covered_by(self, grant: Fields?) -> Bool {
  claim result
    == (grant is none
      or (@fields is not none and every name: FieldName {
        if @names(name) { grant?.has(name) == true }
      }))

  granted = grant else return true
  @fields is some(fields)
    and granted.has_all(fields)
    and (@conditions?.all((name, _) => granted.has(name)) else true)
}

pub fn Selection.has_conditions(self) -> Bool {
  @conditions is some(conditions) and not conditions.is_empty()
}

// Whether each field in the conditions has one of its values in a stored record.
pub fn Selection.is_met_by(self, stored: Str) -> Bool {
  conditions = @conditions else return true
  conditions.is_empty()
    or meet(members_of(stored).filter(member => conditions.has(member.name)), conditions)
}

fn meet(members: [Member], conditions: Conditions) -> Bool {
  conditions.all((name, values) => {
    members.any(member => member.name == name and is_one_of(member.value, values))
  })
}

// A value that no condition could list, such as an object, is none of them.
fn is_one_of(written: Str, values: [Value?]) -> Bool {
  json.try_decode<Value?>(written) is some(value)
    and values.has(value)
    and not json.has_lone_surrogate(written)
}

// Returns what the peer is sent for a stored record.
pub fn Selection.trim(self, stored: Str) -> Record {
  fields = @fields else return read_record(stored)
  object_of(members_of(stored).filter(member => fields.has(member.name)))
}

fn read_record(text: Str) -> Record {
  json.RawJson.read_json(text) else panic("a stored record is JSON, and so are its members")
}

fn object_of(members: [Member]) -> Record {
  read_record("\{" + members.map(member => member.written).join(",") + "}")
}

// A top-level member of a record. `written` is its name and its value, as they're stored.
data Member { name: Text, value: Str, written: Str }

// A record that isn't an object has no members.
fn members_of(stored: Str) -> List<Member> {
  var members = List<Member>(), parts = json.Parts.of(stored), start = 0
  while parts.next_member() is some((name, value)) {
    end = stored.size - parts.bytes_left()
    written = stored[start + stored[start..].find_or_end('"')..end]
    start = end

    // Half a surrogate pair is read as U+FFFD, and so could pass for a field that has that name.
    if not json.has_lone_surrogate(written[..written.size - value.size]) {
      members.push(Member { name, value, written })
    }
  }

  members
}

// ## What a grant hides

// Whether two stored records have the same granted members, in the same order.
pub fn agree_on(granted: Fields, one: Str, other: Str) -> Bool {
  members_of(one).filter(member => granted.has(member.name))
    == members_of(other).filter(member => granted.has(member.name))
}

pub proof fn other_fields_are_ignored(selection: Selection, granted: Fields, one: Str, other: Str) {
  require agree_on(granted, one, other)

  spec is_covered = selection.is_covered_by(granted)
  claim if is_covered { selection.is_met_by(one) == selection.is_met_by(other) }
  claim if is_covered and selection.trim(one) returns sent {
    identical(sent, selection.trim(other))
  }

  if is_covered and selection.fields is some(fields) {
    fields_within(granted, fields, members_of(one))
    fields_within(granted, fields, members_of(other))
  }

  if is_covered and selection.conditions is some(conditions) {
    conditions_within(granted, conditions, members_of(one))
    conditions_within(granted, conditions, members_of(other))
  }
}

proof fn fields_within(granted: Fields, fields: Fields, members: [Member]) {
  require every name: FieldName { granted.has(name) or not fields.has(name) }
  claim identical(
    members.filter(member => granted.has(member.name)).filter(member => fields.has(member.name)),
    members.filter(member => fields.has(member.name)),
  )
}

proof fn conditions_within(granted: Fields, conditions: Conditions, members: [Member]) {
  require every name: FieldName { granted.has(name) or not conditions.has(name) }
  claim identical(
    members
      .filter(member => granted.has(member.name))
      .filter(member => conditions.has(member.name)),
    members.filter(member => conditions.has(member.name)),
  )
}
