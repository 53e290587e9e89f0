// What must never happen to a customer who follows a verdict. These claims are about the lines of
// the proposal and the fields of the table. They use nothing from rules.stet but its types, and
// don't use `Water.range`, so a slip that's made in both a rule and its code still breaks one.
part proofs/harm

import ./plans { Group, Plan, Request, asked_for }
import ./report { describe }
import ./rules { Tank, suits }
import ./species { Species, SpeciesTable, key_of }
import ./stocking { check, is_all_that_suits, verdict_ignores_order }
import ./water { Condition, Reading, Water }

spec fn species_of(request: Request, known: SpeciesTable) -> Species? {
  known.by_key.get(key_of(request.species))
}

spec fn is_within(kept: Water, limits: Water) -> Bool {
  limits.temperature.min <= kept.temperature.min <= kept.temperature.max <= limits.temperature.max
    and limits.ph.min <= kept.ph.min <= kept.ph.max <= limits.ph.max
    and limits.hardness.min <= kept.hardness.min <= kept.hardness.max <= limits.hardness.max
}

// A pass leaves out no fish, adds none, and gives each species once with all its lines added up.
pub proof fn no_fish_is_hidden(tank: Tank, known: SpeciesTable, proposal: [Request]) {
  claim if check(tank, known, proposal) returns :accepted(pass) {
    every request in proposal {
      any group in pass.groups { species_of(request, known) == group.species }
    }
  }

  claim if check(tank, known, proposal) returns :accepted(pass) {
    pass.groups.all_distinct(group => group.species.name) and every group in pass.groups {
      0 < group.count == asked_for(proposal, key_of(group.species.name))
    }
  }
}

pub proof fn no_order_changes_a_letter(
  tank: Tank,
  known: SpeciesTable,
  a: [Request],
  b: [Request],
) {
  require is_permutation(a, b)
  claim if check(tank, known, a) returns first and check(tank, known, b) returns second {
    describe(tank, first) == describe(tank, second)
  }

  verdict_ignores_order(tank, known, a, b)
}

pub proof fn no_fish_is_in_the_wrong_water(tank: Tank, known: SpeciesTable, proposal: [Request]) {
  claim if check(tank, known, proposal) returns :accepted(pass) {
    is_within(pass.water, tank.water) and every request in proposal {
      species_of(request, known) is some(species) and is_within(pass.water, species.water)
    }
  }

  if Plan(known, proposal) returns plan and check(tank, known, proposal) returns :accepted(pass) {
    ends_suit(pass.water, tank, plan.groups)
  }
}

spec fn allows(limits: Water, condition: Condition, reading: Reading) -> Bool {
  match condition {
    :temperature => limits.temperature.min <= reading <= limits.temperature.max
    :ph => limits.ph.min <= reading <= limits.ph.max
    :hardness => limits.hardness.min <= reading <= limits.hardness.max
  }
}

// Nobody is told to blame the pH, say, when there's a pH that would do.
pub proof fn no_good_water_is_blamed(
  tank: Tank,
  known: SpeciesTable,
  proposal: [Request],
  reading: Reading,
) {
  claim if check(tank, known, proposal) returns :rejected(conflict)
      and conflict.rule is :water(condition) {
    not allows(tank.water, condition, reading)
      or any group in conflict.groups { not allows(group.species.water, condition, reading) }
  }

  if check(tank, known, proposal) returns :rejected(conflict)
      and conflict.rule is :water(condition) {
    prove not suits(tank, conflict.groups, condition, reading)
  }
}

pub proof fn no_fish_is_lonely(tank: Tank, known: SpeciesTable, proposal: [Request]) {
  claim if check(tank, known, proposal) returns :accepted(_) {
    every request in proposal {
      species_of(request, known) is some(species)
        and asked_for(proposal, key_of(request.species)) >= species.min_shoal
    }
  }
}

// The two fish are on different lines, which may name one species, or on a line that has several.
pub proof fn no_fish_is_eaten(
  tank: Tank,
  known: SpeciesTable,
  proposal: [Request],
  a: Int,
  b: Int,
) {
  require 0 <= a < proposal.size, 0 <= b < proposal.size, a != b or proposal[a].count > 1
  claim if check(tank, known, proposal) returns :accepted(_) {
    species_of(proposal[a], known) is some(eater)
      and species_of(proposal[b], known) is some(prey)
      and prey.adult_size > eater.largest_prey
  }
}

// In hundredths of a square centimeter.
spec fn floor_for(request: Request, known: SpeciesTable) -> Int {
  if species_of(request, known) is some(species) {
    request.count * species.territory.units
  } else {
    0
  }
}

pub proof fn no_fish_is_crowded_out(tank: Tank, known: SpeciesTable, proposal: [Request]) {
  claim if check(tank, known, proposal) returns :accepted(_) {
    proposal.sum(request => floor_for(request, known)) <= tank.floor.units
  }

  if Plan(known, proposal) returns plan { floor_by_lines(plan.groups, known, proposal) }
}
