// Keeps a name to one spelling. Names are compared exactly, so a second spelling of a group, a
// category or a kind would silently be left out of its deals or combinations.

import unicode
import ../sheets { BadRow }
import ../wholesaler { contract_kind, every_customer, every_product }

// Whether a reader would take them for the same name.
pub spec fn read_alike(a: Str, b: Str) -> Bool { unicode.name_key(a) == unicode.name_key(b) }

// Each sort of name has one that's built in, whose spelling is settled before any file is read.
pub table Sort | built_in: Str {
  group        | every_customer
  category     | every_product
  kind         | contract_kind
}

// Refuses another spelling of the built-in name, whether a row gives the name or refers to it.
pub fn Sort.guard_built_in(self, name: Str) {
  claim fails == (name != @built_in and read_alike(name, @built_in))

  if name != @built_in and unicode.name_key(name) == unicode.name_key(@built_in) {
    fail @refusal(name, @built_in)
  }
}

fn Sort.refusal(self, name: Str, first: Str) -> BadRow {
  reason = "only in capitals, or in how an accent was typed"
  BadRow { message: "{@name} \"{name}\" differs from \"{first}\" {reason}" }
}

// The names of one sort that the files have given so far.
pub type Spellings { pub readonly sort: Sort, by_key: Map<Text, Text> }

pub fn Spellings.new(sort: Sort) -> Spellings {
  claim result.sort == sort and result.is_guarded()

  Spellings { sort, by_key: Map() }
}

pub spec fn Spellings.has(self, name: Str) -> Bool {
  @by_key.get(unicode.name_key(name)) is some(first) and first == name
}

// None of the names is another spelling of the built-in one.
pub spec fn Spellings.is_guarded(self) -> Bool {
  every _, name in @by_key {
    name == @sort.built_in or not read_alike(name, @sort.built_in)
  }
}

pub fn Spellings.add(edit self, name: Str) {
  claim @sort == old @sort
  claim if (old self).is_guarded() { @is_guarded() }
  claim if succeeds { @has(name) }
  claim every earlier: Text {
    if (old self).has(earlier) { @has(earlier) }
  }

  key = unicode.name_key(name)
  if @by_key.get(key) is some(first) {
    if first != name { fail @sort.refusal(name, first) }
  } else {
    @sort.guard_built_in(name)
    @by_key[key] = name
  }
}

pub fn Spellings.contains(self, name: Str) -> Bool {
  claim result == @has(name)

  @by_key.get(unicode.name_key(name)) == name
}

// In the order that they were added.
pub fn Spellings.names(self) -> List<Text> { @by_key.values() }
