// Which of several conflicts is shown, as NOTES.md states it. Like the rules, this is only for
// claims. `groups` is always in the order of the species table.
import ./plans { Group }
import ./rules { Conflict, Rule, Tank, floor_defended, obeys, passes, threatens }
import ./water { Condition }

// The conflict is of the first kind that these groups have, and is the first of its kind.
pub spec fn comes_first(conflict: Conflict, tank: Tank, groups: [Group]) -> Bool {
  if any group in groups { not passes(tank, [group]) } {
    is_first_to_fail_alone(conflict, tank, groups)
  } else if not obeys(tank, groups, :predation) {
    is_first_meal(conflict, groups)
  } else if not obeys(tank, groups, :water(:temperature)) {
    is_widest_gap(conflict, groups, :temperature)
  } else if not obeys(tank, groups, :water(:ph)) {
    is_widest_gap(conflict, groups, :ph)
  } else if not obeys(tank, groups, :water(:hardness)) {
    is_widest_gap(conflict, groups, :hardness)
  } else {
    is_largest_territories(conflict, groups)
  }
}

pub spec fn first_rule_broken(tank: Tank, groups: [Group]) -> Rule? {
  if not obeys(tank, groups, :water(:temperature)) { return :water(:temperature) }
  if not obeys(tank, groups, :water(:ph)) { return :water(:ph) }
  if not obeys(tank, groups, :water(:hardness)) { return :water(:hardness) }
  if not obeys(tank, groups, :shoal) { return :shoal }
  if not obeys(tank, groups, :territory) { return :territory }
  if not obeys(tank, groups, :predation) { return :predation }
  none
}

pub spec fn is_first_to_fail_alone(conflict: Conflict, tank: Tank, groups: [Group]) -> Bool {
  any at in 0..groups.size {
    conflict.groups == [groups[at]]
      and first_rule_broken(tank, [groups[at]]) == conflict.rule
      and every earlier in groups[..at] { passes(tank, [earlier]) }
  }
}

// No group measures less than this one, and none before it measures as little.
pub spec fn is_first_least(chosen: Group, groups: [Group], measure: fn(Group) -> Int) -> Bool {
  (every group in groups { measure(chosen) <= measure(group) }) and any at in 0..groups.size {
    groups[at] == chosen and every earlier in groups[..at] { measure(chosen) < measure(earlier) }
  }
}

// The smallest species, and the first other that eats it or is eaten by it.
pub spec fn is_first_meal(conflict: Conflict, groups: [Group]) -> Bool {
  conflict.rule == :predation and any smallest in groups {
    is_first_least(smallest, groups, group => group.species.adult_size.units)
      and any at in 0..groups.size {
        other = groups[at]
        is_meal(other, smallest)
          and (every earlier in groups[..at] { not is_meal(earlier, smallest) })
          and if threatens(other, smallest) {
            conflict.groups == [other, smallest]
          } else {
            conflict.groups == [smallest, other]
          }
      }
  }
}

// They're two species, and one can eat the other.
pub spec fn is_meal(a: Group, b: Group) -> Bool {
  a.species.name != b.species.name and (threatens(a, b) or threatens(b, a))
}

// The species with the lowest maximum, and then the one with the highest minimum.
pub spec fn is_widest_gap(conflict: Conflict, groups: [Group], condition: Condition) -> Bool {
  conflict.rule == :water(condition)
    and conflict.groups is [lowest, highest]
    and is_first_least(lowest, groups, group => group.species.water.range(condition).max.units)
    and is_first_least(highest, groups, group => -group.species.water.range(condition).min.units)
}

// Each member ranks above the members after it, and above everyone who's left out.
pub spec fn is_largest_territories(conflict: Conflict, groups: [Group]) -> Bool {
  conflict.rule == :territory and every at, member in conflict.groups {
    every other in groups {
      conflict.groups[..at + 1].has(other) or outranks(member, other, groups)
    }
  }
}

pub spec fn outranks(a: Group, b: Group, groups: [Group]) -> Bool {
  floor_defended([a]) > floor_defended([b])
    or floor_defended([a]) == floor_defended([b]) and appears_before(groups, a, b)
}
