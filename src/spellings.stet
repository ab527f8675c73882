// Keeps a name to one spelling. Names are compared exactly, so a second spelling of a group or a
// category would silently be left out of its deals.

import unicode
import ./sheets { BadRow }

// Whether a reader would take them for the same name.
pub spec fn read_alike(a: Str, b: Str) -> Bool { unicode.name_key(a) == unicode.name_key(b) }

// The names of one sort, such as "group", that have been read so far.
pub type Spellings { sort: Text, by_key: Map<Text, Text> }

pub fn Spellings.new(sort: Str) -> Spellings { Spellings { sort, by_key: Map() } }

pub spec fn Spellings.has(self, name: Str) -> Bool {
  @by_key.get(unicode.name_key(name)) is some(first) and first == name
}

pub fn Spellings.add(edit self, name: Str) {
  claim if succeeds { @has(name) }
  claim every earlier: Text {
    if (old self).has(earlier) { @has(earlier) }
  }

  first = @by_key.get_or_insert(unicode.name_key(name), name)
  if first != name {
    reason = "only in capitals, or in how an accent was typed"
    fail BadRow { message: "{@sort} \"{name}\" differs from \"{first}\" {reason}" }
  }
}
