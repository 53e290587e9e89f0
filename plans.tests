import ./samples { ask, easygoing }

fn shop() -> SpeciesTable {
  SpeciesTable([easygoing("Platy"), easygoing("Guppy"), easygoing("Molly")])
}

test "lines for one species add up, and the groups follow the table's order" {
  expect Plan(shop(), [ask("guppy", 2), ask("Platy", 1), ask(" GUPPY", 3)]).groups == [
    Group { species: easygoing("Platy"), count: 1 },
    Group { species: easygoing("Guppy"), count: 5 },
  ]
}

test "a name that isn't in the table is an error" {
  expect Plan(shop(), [ask("Guppy", 2), ask("Gupy", 1)]) fails :unknown_species("Gupy")
}

test "of several unknown names, the error gives the first, as it was typed" {
  expect Plan(shop(), [ask("Moly ", 1), ask("Guppy", 2), ask("Gupy", 1)]) fails :unknown_species(
    "Moly "
  )
}

test "head counts that can't be added up are an error" {
  most = Int.max_value()
  expect Plan(shop(), [ask("Guppy", most - 1), ask("Guppy", 1)]).groups[0].count == most
  expect Plan(shop(), [ask("Guppy", most), ask("Guppy", 1)]) fails :too_many("Guppy")
}
