// Keeps a name to one spelling. Names are compared exactly, so a second spelling of a group, a
// category or a kind would silently be left out of its deals or combinations.

import unicode
import ./sheets { BadRow }

// Whether a reader would take them for the same name.
pub spec fn read_alike(a: Str, b: Str) -> Bool { unicode.name_key(a) == unicode.name_key(b) }

// The names of one sort, such as "group", that have been read so far.
pub type Spellings { sort: Text, by_key: Map<Text, Text> }

// A name that's `built_in` counts as read already.
pub fn Spellings.new(sort: Str, built_in: Str? = none) -> Spellings {
  claim if built_in is some(name) { result.has(name) }

  var by_key = Map<Text, Text>()
  if built_in is some(name) { by_key[unicode.name_key(name)] = name }
  Spellings { sort, by_key }
}

pub spec fn Spellings.has(self, name: Str) -> Bool {
  @by_key.get(unicode.name_key(name)) is some(first) and first == name
}

pub fn Spellings.add(edit self, name: Str) {
  claim if succeeds { @has(name) }
  claim every earlier: Text {
    if (old self).has(earlier) { @has(earlier) }
  }

  first = @by_key.get_or_insert(unicode.name_key(name), name)
  if first != name {
    reason = "only in capitals, or in how an accent was typed"
    fail BadRow { message: "{@sort} \"{name}\" differs from \"{first}\" {reason}" }
  }
}
