// Advice for a rejected proposal: the nearest plan that passes, and why each change is needed.

pub module

import ./nearest { Wish, nearest_counts }
import ./plans { Plan, ProposalError, Request }
import ./rules { Conflict, Tank }
import ./species { HeadCount, Species, SpeciesTable, key_of }
import ./stocking { check, judge }
import ./water { Water }

// The search tries sets of species, so each one more would double its time.
pub const max_species = 20

pub type Advice =
  | revise(Revision)
  | too_many_species
  | owned_conflict(Conflict)  // no plan keeps the owned fish, and this is why
  | nothing_fits              // only an empty tank would pass

// `proposal` has a line for each species that's kept, and passes with `water`. Both lists have the
// table's order and spelling.
pub data Revision { changes: List<Change>, proposal: List<Request>, water: Water }

// `reason` is the rejection that the advised plan would get with just this species put back.
pub data Change { species: Species, from: HeadCount, to: Int, reason: Conflict }

// Returns none if the proposal passes as it is. Fails just when `stocking.check` does.
pub fn advise(tank: Tank, known: SpeciesTable, proposal: [Request]) -> Advice? fails ProposalError {
  plan = Plan(known, proposal)
  if judge(tank, plan) is :accepted(_) { return none }
  if plan.groups.size > max_species { return :too_many_species }

  advice_on(tank, known, wishes_of(plan, proposal))
}

fn wishes_of(plan: Plan, proposal: [Request]) -> List<Wish> {
  var owned = Map<Text, Int>()
  for request in proposal {
    owned.get_or_insert(key_of(request.species), 0) += request.owned
  }

  plan.groups.map(group => Wish {
    species: group.species,
    asked: group.count,
    owned: owned[key_of(group.species.name)],
  })
}

fn advice_on(tank: Tank, known: SpeciesTable, wishes: [Wish]) -> Advice {
  counts = nearest_counts(tank, wishes) else {
    owned_alone = wishes.map(wish => if wish.owned > 0 { Int(wish.fewest()) } else { 0 })
    return :owned_conflict(rejection(tank, known, proposal_for(wishes, owned_alone)))
  }

  if counts.all(count => count == 0) { return :nothing_fits }

  proposal = proposal_for(wishes, counts)
  :accepted(pass) = check(tank, known, proposal) else panic("the nearest plan passes")
  :revise(Revision { changes: changes(tank, known, wishes, counts), proposal, water: pass.water })
}

fn changes(tank: Tank, known: SpeciesTable, wishes: [Wish], counts: [Int]) -> List<Change> {
  var found = List<Change>()
  for at, wish in wishes {
    if counts[at] == wish.asked { continue }
    var put_back = copy counts
    put_back[at] = if counts[at] == 0 { wish.species.min_shoal } else { wish.asked }
    reason = rejection(tank, known, proposal_for(wishes, put_back))
    found.push(Change { species: wish.species, from: wish.asked, to: counts[at], reason })
  }

  found
}

// Writes out the plan that has these counts, with no line for a species that's left out.
fn proposal_for(wishes: [Wish], counts: [Int]) -> List<Request> {
  var lines = List<Request>()
  for at, wish in wishes {
    if counts[at] > 0 {
      lines.push(Request { species: wish.species.name, count: counts[at], owned: wish.owned })
    }
  }

  lines
}

// This is only for a plan that keeps the owned fish, and is nearer than any such plan that passes.
fn rejection(tank: Tank, known: SpeciesTable, proposal: [Request]) -> Conflict {
  :rejected(conflict) = check(tank, known, proposal) else panic("the search missed a plan")
  conflict
}
