import ./samples { defending, easygoing, group, medium, range }
import ./species { BodyLength, HeadCount, Length, Name, Species }
import ./water { Reading, Water }

fn broken_alone(tank: Tank, species: Species, count: HeadCount) -> Rule? {
  lone_conflict(tank, [group(easygoing("Bystander")), group(species, count)]).map(conflict => {
    expect conflict.groups == [group(species, count)]
    conflict.rule
  })
}

test "a shoal may be exactly its minimum" {
  neon = Species { ..easygoing("Neon"), min_shoal: 6 }
  expect broken_alone(medium, neon, 6) is none
  expect broken_alone(medium, neon, 5) == :shoal
}

test "one species may fill the floor exactly" {
  ram = defending("Ram", 250)
  expect broken_alone(medium, ram, 4) is none
  expect broken_alone(Tank { floor: 999.99 }, ram, 4) == :territory
  expect broken_alone(medium, ram, Int.max_value()) == :territory
}

test "a species that eats fish of its own size can only be kept singly" {
  gulper = Species { ..easygoing("Gulper"), adult_size: 20, largest_prey: 20 }
  expect broken_alone(medium, gulper, 1) is none
  expect broken_alone(medium, gulper, 2) == :predation
}

test "a species has to tolerate some water that the tank can offer" {
  discus = Species { ..easygoing("Discus"), water: Water { temperature: range(28, 31) } }
  expect broken_alone(Tank { ..medium, water: Water { temperature: range(18, 28) } }, discus, 1)
    is none
  expect broken_alone(Tank { ..medium, water: Water { temperature: range(18, 22) } }, discus, 1)
    == :water(:temperature)
}

test "of several species that fail alone, the first is shown" {
  neon = group(Species { ..easygoing("Neon"), min_shoal: 6 })
  oscar = group(defending("Oscar", 2000))
  expect lone_conflict(medium, [neon, oscar]) == Conflict { rule: :shoal, groups: [neon] }
  expect lone_conflict(medium, [oscar, neon]) == Conflict { rule: :territory, groups: [oscar] }
}

test "a species that breaks several rules alone is shown with the first" {
  (low, high) = (range(1, 2), range(3, 4))
  var tank = Tank { floor: 1, water: Water { temperature: low, ph: low, hardness: low } }
  var misfit = Species {
    ..easygoing("Misfit"),
    water: Water { temperature: high, ph: high, hardness: high },
    min_shoal: 3,
    territory: 1,
    largest_prey: 5,
  }

  expect broken_alone(tank, misfit, 2) == :water(:temperature)
  tank.water.temperature = high
  expect broken_alone(tank, misfit, 2) == :water(:ph)
  tank.water.ph = high
  expect broken_alone(tank, misfit, 2) == :water(:hardness)
  tank.water.hardness = high
  expect broken_alone(tank, misfit, 2) == :shoal
  misfit.min_shoal = 2
  expect broken_alone(tank, misfit, 2) == :territory
  tank.floor = 2
  expect broken_alone(tank, misfit, 2) == :predation
}

fn tolerating(name: Name, min_ph: Reading, max_ph: Reading) -> Group {
  group(Species { ..easygoing(name), water: Water { ph: range(min_ph, max_ph) } })
}

test "a species that overlaps both sides isn't blamed for a water conflict" {
  (acid, middle, alkaline) =
    (tolerating("A", 5, 6.5), tolerating("B", 6, 8), tolerating("C", 7.5, 9))
  expect water_conflict(medium, [alkaline, middle, acid], :ph)
    == Conflict { rule: :water(:ph), groups: [acid, alkaline] }
  expect water_conflict(medium, [alkaline, middle, acid], :hardness) is none
  expect water_conflict(medium, [acid, middle, tolerating("C", 6.5, 9)], :ph) is none
}

test "a water conflict shows the two that are furthest apart, and the first of any that tie" {
  groups = [
    tolerating("Acid", 4, 6.5),
    tolerating("Alkaline", 7.5, 10),
    tolerating("First highest", 8, 9),
    tolerating("First lowest", 5, 6),
    tolerating("Second lowest", 4, 6),
    tolerating("Second highest", 8, 10),
  ]
  expect water_conflict(medium, groups, :ph)
    == Conflict { rule: :water(:ph), groups: [groups[3], groups[2]] }
}

fn sized(name: Name, adult_size: BodyLength, largest_prey: Length) -> Group {
  group(Species { ..easygoing(name), adult_size, largest_prey })
}

test "a fish is eaten if it's no larger than the eater's largest prey" {
  angel = sized("Angel", 15, 3.5)
  expect predation_conflict(medium, [sized("Neon", 3.5, 0), sized("Cory", 6, 0), angel])
    == Conflict { rule: :predation, groups: [angel, sized("Neon", 3.5, 0)] }
  expect predation_conflict(medium, [sized("Neon", 3.51, 0), angel]) is none
}

test "the smallest fish can be the eater" {
  gulper = sized("Gulper", 10, 12)
  expect predation_conflict(medium, [sized("Barb", 12, 0), gulper])
    == Conflict { rule: :predation, groups: [gulper, sized("Barb", 12, 0)] }
  expect predation_conflict(medium, [sized("Barb", 13, 0), gulper]) is none
}

test "predation shows the first of the smallest species, and the first that eats it" {
  groups = [
    sized("Small", 4, 0),
    sized("First eater", 15, 4),
    sized("First smallest", 3, 0),
    sized("Second smallest", 3, 0),
    sized("Second eater", 30, 20),
  ]
  expect predation_conflict(medium, groups)
    == Conflict { rule: :predation, groups: [groups[1], groups[2]] }
}

test "if each can eat the other, the smaller is shown as the prey" {
  (smaller, larger) = (sized("Smaller", 10, 12), sized("Larger", 12, 10))
  expect predation_conflict(medium, each([smaller, larger], [larger, smaller]))
    == Conflict { rule: :predation, groups: [larger, smaller] }
}

test "territories may fill the floor exactly" {
  expect territory_conflict(medium, [group(defending("A", 200), 3), group(defending("B", 400))])
    is none
}

test "a small territory isn't blamed when the large ones overflow without it" {
  (small, middling, large) =
    (group(defending("A", 10)), group(defending("B", 250), 2), group(defending("C", 600)))
  expect territory_conflict(medium, [small, middling, large])
    == Conflict { rule: :territory, groups: [large, middling] }
}

test "a territory conflict can need every species" {
  groups = [
    group(defending("A", 300)),
    group(defending("B", 300)),
    group(defending("C", 300)),
    group(defending("D", 100.01)),
  ]
  expect territory_conflict(medium, groups) == Conflict { rule: :territory, groups }
}

test "territories that tie are shown in the order that they came in" {
  groups = [
    group(defending("C", 400)),
    group(defending("A", 200), 2),
    group(defending("D", 500)),
    group(defending("B", 400)),
  ]
  expect territory_conflict(medium, groups)
    == Conflict { rule: :territory, groups: [groups[2], groups[0], groups[1]] }
}
