// Keeps a name to one spelling. Names are compared exactly, so a second spelling of a group, a
// category or a kind would silently be left out of its deals or combinations.

import unicode
import ../sheets { BadRow }

// Whether a reader would take them for the same name.
pub spec fn read_alike(a: Str, b: Str) -> Bool { unicode.name_key(a) == unicode.name_key(b) }

// The names of one sort, such as "group", that have been read so far.
pub type Spellings { sort: Text, by_key: Map<Text, Text> }

// Each sort has a name that's built in, such as "everyone", which counts as read already.
pub fn Spellings.new(sort: Str, built_in: Str) -> Spellings {
  claim result.has(built_in)

  var by_key = Map<Text, Text>()
  by_key[unicode.name_key(built_in)] = built_in
  Spellings { sort, by_key }
}

pub spec fn Spellings.has(self, name: Str) -> Bool {
  @by_key.get(unicode.name_key(name)) is some(first) and first == name
}

pub fn Spellings.add(edit self, name: Str) {
  claim if succeeds { @has(name) }
  claim every earlier: Text {
    if (old self).has(earlier) { @has(earlier) }
  }

  first = @by_key.get_or_insert(unicode.name_key(name), name)
  if first != name { fail refusal(@sort, name, first) }
}

// Refuses another spelling of the built-in name, where a row can only refer to names.
pub fn check_against(sort: Str, name: Str, built_in: Str) {
  claim fails == (name != built_in and read_alike(name, built_in))

  if name != built_in and unicode.name_key(name) == unicode.name_key(built_in) {
    fail refusal(sort, name, built_in)
  }
}

fn refusal(sort: Str, name: Str, first: Str) -> BadRow {
  reason = "only in capitals, or in how an accent was typed"
  BadRow { message: "{sort} \"{name}\" differs from \"{first}\" {reason}" }
}
