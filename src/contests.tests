// A claim can't say which names a reader takes to be the same, so these go through all of Unicode.

import unicode

fn characters_with(property: Str) -> List<Char> {
  ranges = unicode.property_ranges(property) else panic("Unicode has that property")
  var found = List<Char>()
  for range in ranges.chunks(2) {
    for code in range[0]..=range[1] { found.push(Char.of(code) else continue) }
  }

  found
}

fn are_same(one: Str, other: Str) -> Bool { first_repeat([Text(one), Text(other)]) is not none }

test "no space or invisible character makes a new name, wherever it stands" {
  for unseen in characters_with(each("White_Space", "Default_Ignorable_Code_Point")) {
    for name in ["{unseen}Al Bo", "A{unseen}l Bo", "Al{unseen}Bo", "Al Bo{unseen}"] {
      expect are_same("Al Bo", name)
    }
  }
}

test "no letter's capital or small form makes a new name" {
  for letter in characters_with("Cased") {
    name = "A{letter}a"
    expect are_same(name, unicode.upper(name)) and are_same(name, unicode.lower(name))
  }
}

test "one more letter, in any script, always makes a new name" {
  for letter in characters_with("Alphabetic") {
    // Korean has four letters that are only fillers, and can't be seen.
    if not unicode.is_default_ignorable(letter) { expect not are_same("Al Bo", "Al Bo {letter}") }
  }
}
