import ./samples { easygoing }

test "a table keeps its species in order" {
  known = SpeciesTable([easygoing("Platy"), easygoing("Guppy")])
  expect known.by_key.values() == [easygoing("Platy"), easygoing("Guppy")]
}

test "a table refuses a second row for a name, however it's typed" {
  again = each("Guppy", "GUPPY", " guppy ")
  expect SpeciesTable([easygoing("Guppy"), easygoing(again)]) fails DuplicateSpecies { name: again }
}

test "names match in any case, in any alphabet, and with any spaces around them" {
  (listed, typed) = each(
    ("Écaille", "éCAILLE"),
    ("Гуппи", "гУППИ"),
    ("Σκαλάρες", "ΣΚΑΛΆΡΕΣ"),  // The capital has two small forms.
    ("Weißer Wels", "WEISSER WELS"),
    ("Écaille", "E\u{301}caille"),  // The accent is typed as a character of its own.
    ("Guppy", "\t Guppy\u{a0}"),
    ("金魚", "\u{3000}金魚"),
  )
  expect key_of(typed) == key_of(listed)
  expect SpeciesTable([easygoing(listed), easygoing(typed)]) fails DuplicateSpecies { name: typed }
}

// Matching too loosely is worse than not matching, since it would judge the wrong fish.
test "names that differ in more than that are different species" {
  (a, b) = each(
    ("Écaille", "Ecaille"),
    ("Écaille", "Ècaille"),
    ("金魚", "鯰魚"),
    ("Red fin", "Redfin"),
    ("Red fin", "Red  fin"),
    ("Red fin", "Red-fin"),
    ("Pleco L046", "Pleco L047"),
    ("Neon", "Neon tetra"),
  )
  expect SpeciesTable([easygoing(a), easygoing(b)]).by_key.size == 2
}
