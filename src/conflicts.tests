import ./samples { easygoing, range }
import ./species { HeadCount, Species }
import ./water { Water }

const medium = Tank { floor: 1000 }

fn group(species: Species, count: HeadCount = 1) -> Group { Group { species, count } }

fn broken_alone(tank: Tank, species: Species, count: HeadCount) -> Rule? {
  lone_conflict(tank, [group(easygoing("Bystander")), group(species, count)]).map(conflict => {
    expect conflict.groups == [group(species, count)]
    conflict.rule
  })
}

test "a shoal may be exactly its minimum" {
  neon = Species { ..easygoing("Neon"), min_shoal: 6 }
  expect broken_alone(medium, neon, 6) is none
  expect broken_alone(medium, neon, 5) == :shoal
}

test "one species may fill the floor exactly" {
  ram = Species { ..easygoing("Ram"), territory: 250 }
  expect broken_alone(medium, ram, 4) is none
  expect broken_alone(Tank { floor: 999.99 }, ram, 4) == :territory
  expect broken_alone(medium, ram, Int.max_value()) == :territory
}

test "a species that eats fish of its own size can only be kept singly" {
  gulper = Species { ..easygoing("Gulper"), adult_size: 20, largest_prey: 20 }
  expect broken_alone(medium, gulper, 1) is none
  expect broken_alone(medium, gulper, 2) == :predation
}

test "a species has to tolerate some water that the tank can offer" {
  discus = Species { ..easygoing("Discus"), water: Water { temperature: range(28, 31) } }
  expect broken_alone(Tank { ..medium, water: Water { temperature: range(18, 28) } }, discus, 1)
    is none
  expect broken_alone(Tank { ..medium, water: Water { temperature: range(18, 22) } }, discus, 1)
    == :water(:temperature)
}
