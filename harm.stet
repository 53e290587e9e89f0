// What must never happen to a customer who follows a verdict or advice. These claims are about the
// lines of the proposal and the fields of the table. They use nothing from rules.stet but its
// types, and don't use `Water.range`, so a slip that's made in both a rule and its code still
// breaks one.
part proofs/harm

import ./advice { advice_ignores_order, advice_is_nearest, advise }
import ./advice_spec { respects }
import ./plans { Group, Plan, Request, asked_for, owned_in }
import ./report { describe, describe_advice }
import ./rules { Tank, suits }
import ./species { Species, SpeciesTable, key_of }
import ./stocking { check, is_all_that_suits, verdict_ignores_order }
import ./water { Condition, Reading, Water }

spec fn species_of(request: Request, known: SpeciesTable) -> Species? {
  known.by_key.get(key_of(request.species))
}

spec fn is_within(kept: Water, limits: Water) -> Bool {
  limits.temperature.min <= kept.temperature.min <= kept.temperature.max <= limits.temperature.max
    and limits.ph.min <= kept.ph.min <= kept.ph.max <= limits.ph.max
    and limits.hardness.min <= kept.hardness.min <= kept.hardness.max <= limits.hardness.max
}

// A pass leaves out no fish, adds none, and gives each species once with all its lines added up.
pub proof fn no_fish_is_hidden(tank: Tank, known: SpeciesTable, proposal: [Request]) {
  claim if check(tank, known, proposal) returns :accepted(pass) {
    every request in proposal {
      any group in pass.groups { species_of(request, known) == group.species }
    }
  }

  claim if check(tank, known, proposal) returns :accepted(pass) {
    pass.groups.all_distinct(group => group.species.name) and every group in pass.groups {
      0 < group.count == asked_for(proposal, key_of(group.species.name))
    }
  }
}

pub proof fn no_order_changes_a_letter(
  tank: Tank,
  known: SpeciesTable,
  a: [Request],
  b: [Request],
) {
  require is_permutation(a, b)
  claim if check(tank, known, a) returns first and check(tank, known, b) returns second {
    describe(tank, first) == describe(tank, second)
  }

  verdict_ignores_order(tank, known, a, b)
}

pub proof fn no_fish_is_in_the_wrong_water(tank: Tank, known: SpeciesTable, proposal: [Request]) {
  claim if check(tank, known, proposal) returns :accepted(pass) {
    is_within(pass.water, tank.water) and every request in proposal {
      species_of(request, known) is some(species) and is_within(pass.water, species.water)
    }
  }

  if Plan(known, proposal) returns plan and check(tank, known, proposal) returns :accepted(pass) {
    ends_suit(pass.water, tank, plan.groups)
  }
}

spec fn allows(limits: Water, condition: Condition, reading: Reading) -> Bool {
  match condition {
    :temperature => limits.temperature.min <= reading <= limits.temperature.max
    :ph => limits.ph.min <= reading <= limits.ph.max
    :hardness => limits.hardness.min <= reading <= limits.hardness.max
  }
}

// Rounding never takes a figure to aim for out of what the tank can give, or any fish can live in.
pub proof fn no_aim_harms_a_fish(
  tank: Tank,
  known: SpeciesTable,
  proposal: [Request],
  condition: Condition,
) {
  claim if check(tank, known, proposal) returns :accepted(pass) {
    allows(tank.water, condition, pass.water.aim(condition)) and every request in proposal {
      species_of(request, known) is some(species)
        and allows(species.water, condition, pass.water.aim(condition))
    }
  }

  no_fish_is_in_the_wrong_water(tank, known, proposal)
}

// Nobody is told to blame the pH, say, when there's a pH that would do.
pub proof fn no_good_water_is_blamed(
  tank: Tank,
  known: SpeciesTable,
  proposal: [Request],
  reading: Reading,
) {
  claim if check(tank, known, proposal) returns :rejected(conflict)
      and conflict.rule is :water(condition) {
    not allows(tank.water, condition, reading)
      or any group in conflict.groups { not allows(group.species.water, condition, reading) }
  }

  if check(tank, known, proposal) returns :rejected(conflict)
      and conflict.rule is :water(condition) {
    prove not suits(tank, conflict.groups, condition, reading)
  }
}

pub proof fn no_fish_is_lonely(tank: Tank, known: SpeciesTable, proposal: [Request]) {
  claim if check(tank, known, proposal) returns :accepted(_) {
    every request in proposal {
      species_of(request, known) is some(species)
        and asked_for(proposal, key_of(request.species)) >= species.min_shoal
    }
  }
}

// The two fish are on different lines, which may name one species, or on a line that has several.
pub proof fn no_fish_is_eaten(
  tank: Tank,
  known: SpeciesTable,
  proposal: [Request],
  a: Int,
  b: Int,
) {
  require 0 <= a < proposal.size, 0 <= b < proposal.size, a != b or proposal[a].count > 1
  claim if check(tank, known, proposal) returns :accepted(_) {
    species_of(proposal[a], known) is some(eater)
      and species_of(proposal[b], known) is some(prey)
      and prey.adult_size > eater.largest_prey
  }
}

// In hundredths of a square centimeter.
spec fn floor_for(request: Request, known: SpeciesTable) -> Int {
  if species_of(request, known) is some(species) {
    request.count * species.territory.units
  } else {
    0
  }
}

pub proof fn no_fish_is_crowded_out(tank: Tank, known: SpeciesTable, proposal: [Request]) {
  claim if check(tank, known, proposal) returns :accepted(_) {
    proposal.sum(request => floor_for(request, known)) <= tank.floor.units
  }

  if Plan(known, proposal) returns plan { floor_by_lines(plan.groups, known, proposal) }
}

// The claims above then cover the advised plan too.
pub proof fn no_advice_fails_or_loses_a_fish(tank: Tank, known: SpeciesTable, proposal: [Request]) {
  claim if advise(tank, known, proposal) returns some(:revise(revision)) {
    respects(revision.proposal, proposal)
      and check(tank, known, revision.proposal) returns :accepted(pass)
      and pass.water == revision.water
      and not pass.groups.is_empty()
  }
}

// The text of advice knows what's owned only from the advised plan. So the plan has to show every
// owned fish, or a customer could be told that none were read, and it mustn't make any up.
pub proof fn no_owned_fish_is_hidden(tank: Tank, known: SpeciesTable, proposal: [Request]) {
  claim if advise(tank, known, proposal) returns some(:revise(revision)) {
    every line in revision.proposal { line.owned == owned_in(proposal, key_of(line.species)) }
  }

  claim if advise(tank, known, proposal) returns some(:revise(revision)) {
    every request in proposal {
      species_of(request, known) is some(species)
        and (request.owned == 0 or any line in revision.proposal { line.species == species.name })
    }
  }
}

// Nobody is sent away while there's a plan for them, such as `plan`.
pub proof fn no_plan_is_denied(
  tank: Tank,
  known: SpeciesTable,
  proposal: [Request],
  plan: List<Request>,
) {
  require not plan.is_empty(), respects(plan, proposal)
  claim if check(tank, known, plan) returns :accepted(_)
      and advise(tank, known, proposal) returns some(advice) {
    advice is :revise(_) or advice is :too_many_species
  }

  advice_is_nearest(tank, known, proposal, plan)
}

pub proof fn no_order_changes_a_letter_of_advice(
  tank: Tank,
  known: SpeciesTable,
  a: [Request],
  b: [Request],
) {
  require is_permutation(a, b)
  claim if advise(tank, known, a) returns some(first) and advise(tank, known, b) returns second {
    second is some(same) and describe_advice(first) == describe_advice(same)
  }

  advice_ignores_order(tank, known, a, b)
}
