// The library's entry point: can these fish share this tank?

pub module

import ./conflicts { lone_conflict, predation_conflict, territory_conflict, water_conflict }
import ./plans {
  Group, Plan, ProposalError, Request, asked_for, is_first_unknown, is_readable, plan_ignores_order,
}
import ./precedence { comes_first }
import ./rules { Conflict, Tank, explains, passes, suits }
import ./species { SpeciesTable, key_of }
import ./water { Condition, Reading, Water }

pub type Verdict = accepted(Pass) | rejected(Conflict)

// The fish that were judged, in the table's order, and all the water that suits them and the tank.
pub data Pass { groups: List<Group>, water: Water }

// Fails with a `plans.ProposalError` if the proposal names a species that isn't in the table, or
// asks for more fish of one species than an Int can count.
pub fn check(tank: Tank, known: SpeciesTable, proposal: [Request]) -> Verdict fails ProposalError {
  claim never panics
  claim terminates
  claim succeeds == is_readable(known, proposal)
  claim if fails ProposalError.unknown_species(name) { is_first_unknown(name, known, proposal) }
  claim if fails ProposalError.too_many(name) {
    asked_for(proposal, key_of(name)) > Int.max_value()
  }

  claim if Plan(known, proposal) returns plan { succeeds and result == judge(tank, plan) }

  judge(tank, Plan(known, proposal))
}

pub proof fn verdict_ignores_order(tank: Tank, known: SpeciesTable, a: [Request], b: [Request]) {
  require is_permutation(a, b)
  claim (check(tank, known, a) succeeds) == (check(tank, known, b) succeeds)
  claim if check(tank, known, a) returns first and check(tank, known, b) returns second {
    first == second
  }

  plan_ignores_order(known, a, b)
}

// Use this in place of `check` to try one plan in several tanks.
pub fn judge(tank: Tank, plan: Plan) -> Verdict {
  claim never panics
  claim terminates
  claim (result is :accepted(_)) == passes(tank, plan.groups)
  claim if result is :accepted(pass) { pass.groups == plan.groups }
  claim if result is :accepted(pass) { is_all_that_suits(pass.water, tank, plan.groups) }
  claim if result is :rejected(conflict) { explains(conflict, tank, plan.groups) }
  claim if result is :rejected(conflict) { comes_first(conflict, tank, plan.groups) }

  groups = plan.groups
  if lone_conflict(tank, groups) is some(conflict) { return :rejected(conflict) }
  if predation_conflict(tank, groups) is some(conflict) { return :rejected(conflict) }
  for condition in Condition.all {
    if water_conflict(tank, groups, condition) is some(conflict) { return :rejected(conflict) }
  }

  if territory_conflict(tank, groups) is some(conflict) { return :rejected(conflict) }
  :accepted(Pass { groups, water: shared_water(tank, groups) })
}

pub spec fn is_all_that_suits(water: Water, tank: Tank, groups: [Group]) -> Bool {
  every condition: Condition {
    every reading: Reading {
      water.range(condition).has(reading) == suits(tank, groups, condition, reading)
    }
  }
}

fn shared_water(tank: Tank, groups: [Group]) -> Water {
  proved require passes(tank, groups)
  claim never panics
  claim is_all_that_suits(result, tank, groups)

  var water = tank.water
  for at, group in groups {
    invariant is_all_that_suits(water, tank, groups[..at])

    water = water.overlap(group.species.water) else panic("a plan that passes has water in common")
  }

  water
}
