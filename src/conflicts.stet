// Finds conflicts that have no bystanders.
import ./plans { Group }
import ./rules { Conflict, Rule, Tank, empty_tank_passes, explains, obeys, passes, suits }
import ./water { Condition }

// In hundredths of a square centimeter. The product of two Ints always fits in an i128.
pub fn floor_needed(group: Group) -> i128 {
  i128(group.count) * i128(group.species.territory.units)
}

fn can_eat(eater: Group, prey: Group) -> Bool {
  prey.species.adult_size <= eater.species.largest_prey
}

fn rule_broken_alone(tank: Tank, group: Group) -> Rule? {
  claim if result is some(rule) { not obeys(tank, [group], rule) } else { passes(tank, [group]) }

  if tank.water.clash(group.species.water) is some(condition) { return :water(condition) }
  if group.count < group.species.min_shoal { return :shoal }
  if floor_needed(group) > tank.floor.units { return :territory }
  if group.count > 1 and can_eat(group, group) { return :predation }

  prove every condition: Condition {
    suits(
      tank,
      [group],
      condition,
      max(tank.water.range(condition).min, group.species.water.range(condition).min),
    )
  }

  none
}

// Finds a species that would fail even with the tank to itself.
pub fn lone_conflict(tank: Tank, groups: [Group]) -> Conflict? {
  claim if result is some(conflict) {
    explains(conflict, tank, groups)
  } else {
    every group in groups { passes(tank, [group]) }
  }

  proof empty_tank_passes(tank)
  for group in groups {
    if rule_broken_alone(tank, group) is some(rule) { return Conflict { rule, groups: [group] } }
  }

  none
}
