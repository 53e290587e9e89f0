// Finds conflicts that have no bystanders. A set only counts if it passes every rule once any
// member is gone, so the searches go from small sets to large, and each relies on the earlier ones
// having found nothing.
part proofs/conflicts

import ./plans { Group }
import ./precedence {
  first_rule_broken, is_first_meal, is_first_to_fail_alone, is_largest_territories, is_widest_gap,
}
import ./rules {
  Conflict, Rule, Tank, floor_defended, empty_tank_passes, explains, obeys, passes, suits,
  threatens,
}
import ./species { Species }
import ./water { Condition }

// In hundredths of a square centimeter. The product of two Ints always fits in an i128.
pub fn floor_needed(group: Group) -> i128 {
  i128(group.count) * i128(group.species.territory.units)
}

pub fn can_eat(eater: Species, prey: Species) -> Bool { prey.adult_size <= eater.largest_prey }

fn rule_broken_alone(tank: Tank, group: Group) -> Rule? {
  claim if result is some(rule) { not obeys(tank, [group], rule) } else { passes(tank, [group]) }
  claim result == first_rule_broken(tank, [group])

  prove every condition: Condition {
    if tank.water.range(condition).overlap(group.species.water.range(condition)) is some(both) {
      suits(tank, [group], condition, both.min)
    }
  }

  if tank.water.clash(group.species.water) is some(condition) { return :water(condition) }
  if group.count < group.species.min_shoal { return :shoal }
  if floor_needed(group) > tank.floor.units { return :territory }
  if group.count > 1 and can_eat(group.species, group.species) { return :predation }

  none
}

// Finds a species that would fail even with the tank to itself.
pub fn lone_conflict(tank: Tank, groups: [Group]) -> Conflict? {
  claim if result is some(conflict) {
    explains(conflict, tank, groups)
  } else {
    every group in groups { passes(tank, [group]) }
  }

  claim if result is some(conflict) { is_first_to_fail_alone(conflict, tank, groups) }

  proof empty_tank_passes(tank)
  for group in groups {
    if rule_broken_alone(tank, group) is some(rule) { return Conflict { rule, groups: [group] } }
  }

  none
}

pub spec fn each_passes_alone(tank: Tank, groups: [Group]) -> Bool {
  groups.all_distinct(group => group.species.name)
    and every group in groups { passes(tank, [group]) }
}

// Finds two species that tolerate no common reading. Ranges that overlap two by two all share a
// reading, so a water conflict never needs a third species.
pub fn water_conflict(tank: Tank, groups: [Group], condition: Condition) -> Conflict? {
  proved require each_passes_alone(tank, groups)
  claim if result is some(conflict) {
    explains(conflict, tank, groups)
  } else {
    obeys(tank, groups, :water(condition))
  }

  claim if result is some(conflict) { is_widest_gap(conflict, groups, condition) }

  proof empty_tank_passes(tank)
  lowest = try groups.min_by(group => group.species.water.range(condition).max)
  highest = try groups.max_by(group => group.species.water.range(condition).min)
  if lowest.species.water.range(condition).max < highest.species.water.range(condition).min {
    return Conflict { rule: :water(condition), groups: [lowest, highest] }
  }

  prove suits(
    tank,
    groups,
    condition,
    max(tank.water.range(condition).min, highest.species.water.range(condition).min),
  )
  none
}

// Finds an eater and its prey, in that order. Whoever can eat any fish can eat the smallest species
// too, so only the pairs that include the smallest have to be tried.
pub fn predation_conflict(tank: Tank, groups: [Group]) -> Conflict? {
  proved require each_passes_alone(tank, groups)
  claim if result is some(conflict) {
    explains(conflict, tank, groups) and conflict.groups is [eater, prey] and threatens(eater, prey)
  } else {
    obeys(tank, groups, :predation)
  }

  claim if result is some(conflict) { is_first_meal(conflict, groups) }

  smallest = try groups.min_by(group => group.species.adult_size)
  for other in groups {
    if other.species.name == smallest.species.name { continue }
    if can_eat(other.species, smallest.species) {
      return Conflict { rule: :predation, groups: [other, smallest] }
    }

    if can_eat(smallest.species, other.species) {
      return Conflict { rule: :predation, groups: [smallest, other] }
    }
  }

  none
}

pub spec fn passes_but_for_floor(tank: Tank, groups: [Group]) -> Bool {
  (every condition: Condition { obeys(tank, groups, :water(condition)) })
    and obeys(tank, groups, :shoal)
    and obeys(tank, groups, :predation)
}

// Finds species whose territories don't fit together. It takes the greediest first and stops as
// soon as the floor overflows. The rest fit without the last one, and each of the others frees at
// least as much.
pub fn territory_conflict(tank: Tank, groups: [Group]) -> Conflict? {
  proved require each_passes_alone(tank, groups), passes_but_for_floor(tank, groups)
  claim if result is some(conflict) {
    explains(conflict, tank, groups)
  } else {
    obeys(tank, groups, :territory)
  }

  claim if result is some(conflict) { is_largest_territories(conflict, groups) }

  greediest_first = groups.sorted_by(group => -floor_needed(group))
  var free = i128(tank.floor.units)
  for at, group in greediest_first {
    invariant free >= 0 and free == tank.floor.units - floor_defended(greediest_first[..at])

    free -= floor_needed(group)
    if free < 0 {
      members = greediest_first[..at + 1]
      proof fewer_still_get_along(tank, groups, members)
      proof overflow_has_no_bystanders(tank, members)
      return Conflict { rule: :territory, groups: members }
    }
  }

  none
}
