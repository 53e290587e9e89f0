// The stocking rules, stated as plainly as the spec states them. The spec functions here are only
// for claims: the code that applies the rules is in conflicts.stet, and shares none of them.

pub module

import json { Json }
import ./plans { Group }
import ./species { Area }
import ./water { Condition, Reading, Water }

// `water` is what the tank can be kept at.
pub data Tank { floor: Area, water: Water = Water {} }
Tank is Json { floor as "floor_cm2" }

pub type Rule = water(Condition) | shoal | territory | predation

// Some groups that break a rule with nobody else in the tank, and that pass without any one of
// them. For predation, the eater comes first and its prey second, or there's just one group, whose
// fish can eat each other.
pub data Conflict { rule: Rule, groups: List<Group> }

pub spec fn suits(tank: Tank, groups: [Group], condition: Condition, reading: Reading) -> Bool {
  tank.water.range(condition).has(reading)
    and every group in groups { group.species.water.range(condition).has(reading) }
}

// In hundredths of a square centimeter.
pub spec fn floor_defended(groups: [Group]) -> Int {
  groups.sum(group => group.count * group.species.territory.units)
}

// A fish's tankmates include the others of its own species.
pub spec fn threatens(eater: Group, prey: Group) -> Bool {
  (eater.species.name != prey.species.name or eater.count > 1)
    and prey.species.adult_size <= eater.species.largest_prey
}

pub spec fn obeys(tank: Tank, groups: [Group], rule: Rule) -> Bool {
  match rule {
    :water(condition) => any reading: Reading { suits(tank, groups, condition, reading) }
    :shoal => every group in groups { group.count >= group.species.min_shoal }
    :territory => floor_defended(groups) <= tank.floor.units
    :predation => every eater in groups {
      every prey in groups { not threatens(eater, prey) }
    }
  }
}

pub spec fn passes(tank: Tank, groups: [Group]) -> Bool {
  obeys(tank, groups, :water(:temperature))
    and obeys(tank, groups, :water(:ph))
    and obeys(tank, groups, :water(:hardness))
    and obeys(tank, groups, :shoal)
    and obeys(tank, groups, :territory)
    and obeys(tank, groups, :predation)
}

// The conflict is made of these groups, fails on its own, and has no bystanders.
pub spec fn explains(conflict: Conflict, tank: Tank, groups: [Group]) -> Bool {
  (every member in conflict.groups { groups.has(member) })
    and conflict.groups.all_distinct(member => member.species.name)
    and not obeys(tank, conflict.groups, conflict.rule)
    and every at in 0..conflict.groups.size { passes(tank, conflict.groups.without(at)) }
}

pub proof fn empty_tank_passes(tank: Tank) {
  claim passes(tank, [])

  prove every condition: Condition { suits(tank, [], condition, tank.water.range(condition).min) }
}
