import random
import ./samples { easygoing, padded, zero_width_spaces }

test "a table keeps its species in order" {
  known = SpeciesTable([easygoing("Platy"), easygoing("Guppy")])
  expect known.by_key.values() == [easygoing("Platy"), easygoing("Guppy")]
}

test "a table refuses a second row for a name, however it's typed" {
  again = each("Guppy", "GUPPY", " guppy ")
  expect SpeciesTable([easygoing("Guppy"), easygoing(again)]) fails DuplicateSpecies { name: again }
}

test "names match in any case, in any alphabet, and with any spaces around them" {
  (listed, typed) = each(
    ("Écaille", "éCAILLE"),
    ("Гуппи", "гУППИ"),
    ("Σκαλάρες", "ΣΚΑΛΆΡΕΣ"),  // The capital has two small forms.
    ("Weißer Wels", "WEISSER WELS"),
    ("Écaille", "E\u{301}caille"),  // The accent is typed as a character of its own.
    ("Guppy", "\t Guppy\u{a0}"),
    ("金魚", "\u{3000}金魚"),
  )
  expect key_of(typed) == key_of(listed)
  expect SpeciesTable([easygoing(listed), easygoing(typed)]) fails DuplicateSpecies { name: typed }
}

// Matching too loosely is worse than not matching, since it would judge the wrong fish.
test "names that differ in more than that are different species" {
  (a, b) = each(
    ("Écaille", "Ecaille"),
    ("Écaille", "Ècaille"),
    ("金魚", "鯰魚"),
    ("Red fin", "Redfin"),
    ("Red fin", "Red  fin"),
    ("Red fin", "Red-fin"),
    ("Pleco L046", "Pleco L047"),
    ("Neon", "Neon tetra"),
  )
  expect SpeciesTable([easygoing(a), easygoing(b)]).by_key.size == 2
}

test "no mix of spaces around a name makes it another name" (name: Text, seed: u64) {
  var rng = random.new(seed)
  expect key_of(padded(name, edit rng)) == key_of(name)
}

test "no mix of spaces is a name" (seed: u64) {
  var rng = random.new(seed)
  expect Name.of(padded("", edit rng)) is none
}

test "a zero-width space counts inside a name, and any other invisible mark counts anywhere" {
  space = each(zero_width_spaces.char_list())
  expect key_of("Red{space}fin") != key_of(each("Redfin", "Red fin"))
  expect key_of("Redfin{each("\u{ad}", "\u{200e}", "\u{2061}")}{space}") != key_of("Redfin")
}
