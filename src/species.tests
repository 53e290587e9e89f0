import ./samples { easygoing }

test "a table keeps its species in order" {
  known = SpeciesTable([easygoing("Platy"), easygoing("Guppy")])
  expect known.by_key.values() == [easygoing("Platy"), easygoing("Guppy")]
}

test "a table refuses a second row for a name, however it's typed" {
  again = each("Guppy", "GUPPY", " guppy ")
  expect SpeciesTable([easygoing("Guppy"), easygoing(again)]) fails DuplicateSpecies { name: again }
}
