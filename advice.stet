// Advice for a rejected proposal: the nearest plan that passes, and why each change is needed.
// search.stet finds the plan. The claims' terms are in advice_spec.stet, except for those that need
// this module's types, which begin proofs/advice.stet.

pub module

part proofs/advice

import ./advice_spec {
  adds_no_species, are_good_tankmates, counts_in, distance, fish_moved, floor_taken, is_allowed,
  is_good_count, is_nearer, is_nearest, keeps_owned, respects, shows_owned, species_kept, sums_up,
  waters_meet,
}
import ./plans { Group, Plan, ProposalError, Request, asked_for, is_readable, owned_in, rows_named }
import ./rules { Conflict, Tank, floor_defended, obeys, passes, suits, threatens }
import ./search { nearest_counts }
import ./species { HeadCount, Species, SpeciesTable, key_of }
import ./stocking { check, verdict_ignores_order }
import ./water { Condition, Water }
import ./wishes { Wish }

// The search tries sets of species, so each one more would double its time. The claims write 20
// instead, since that's what README.md promises. With this name, they'd hold for any limit.
pub const max_species = 20

pub type Advice =
  | revise(Revision)
  | too_many_species
  | owned_conflict(Conflict)  // no plan keeps the owned fish, and this is why
  | nothing_fits              // only an empty tank would pass

// `proposal` is the advised plan, ready for `stocking.check`. It has a line for each species that's
// kept, and passes with `water`. Both lists have the table's order and spelling.
pub data Revision { changes: List<Change>, proposal: List<Request>, water: Water }

// `reason` is the rejection that the advised plan would get with just this species put back.
pub data Change { species: Species, from: HeadCount, to: Int, reason: Conflict }

// Returns none if the proposal passes as it is. Fails just when `stocking.check` does.
pub fn advise(tank: Tank, known: SpeciesTable, proposal: [Request]) -> Advice? fails ProposalError {
  claim never panics except ["deep recursion"]
  claim terminates
  claim succeeds == is_readable(known, proposal)
  claim if check(tank, known, proposal) returns verdict
      and wishes_of(known, proposal) returns wishes {
    succeeds
      and if verdict is :accepted(_) {
        result is none
      } else if wishes.size > 20 {
        result == :too_many_species
      } else {
        advice_on(tank, known, wishes) returns advice and result == advice
      }
  }

  if check(tank, known, proposal) is :accepted(_) { return none }

  wishes = wishes_of(known, proposal)
  if wishes.size > max_species { return :too_many_species }
  advice_on(tank, known, wishes)
}

// No proposal that passes, keeps the owned fish and adds no species is nearer than the advice.
pub proof fn advice_is_nearest(
  tank: Tank,
  known: SpeciesTable,
  proposal: [Request],
  rival: List<Request>,
) {
  require respects(rival, proposal)
  claim if advise(tank, known, proposal) returns some(advice)
      and check(tank, known, rival) returns :accepted(_) {
    wishes_of(known, proposal) returns wishes
      and (wishes.size > 20 and advice is :too_many_species
        or stands_against(advice, rival, wishes))
  }

  if wishes_of(known, proposal) returns wishes {
    prove adds_no_species(rival, wishes)
    prove keeps_owned(rival, wishes)
  }
}

pub proof fn advice_ignores_order(tank: Tank, known: SpeciesTable, a: [Request], b: [Request]) {
  require is_permutation(a, b)
  claim if advise(tank, known, a) returns first and advise(tank, known, b) returns second {
    first == second
  }

  verdict_ignores_order(tank, known, a, b)
  if wishes_of(known, a) returns first and wishes_of(known, b) returns second {
    prove every key: Text {
      asked_for(a, key) == asked_for(b, key) and owned_in(a, key) == owned_in(b, key)
    }

    prove rows_named(known, a) == rows_named(known, b)
    prove first == second
  }
}

fn wishes_of(known: SpeciesTable, proposal: [Request]) -> List<Wish> {
  claim never panics
  claim succeeds == is_readable(known, proposal)
  claim if succeeds { sums_up(result, known, proposal) }
  claim if succeeds {
    are_rows(result, known) and adds_no_species(proposal, result)
  }

  plan = Plan(known, proposal)
  var owned = Map<Text, Int>()
  for at, request in proposal {
    invariant every key: Text { (owned.get(key) else 0) == owned_in(proposal[..at], key) }
    invariant every key: Text { owned.has(key) == (asked_for(proposal[..at], key) > 0) }

    prove owned_in(proposal[..at + 1], key_of(request.species))
      <= asked_for(proposal, key_of(request.species))
    owned.get_or_insert(key_of(request.species), 0) += request.owned
  }

  plan.groups.map(group => Wish {
    species: group.species,
    asked: group.count,
    owned: owned[key_of(group.species.name)],
  })
}

fn advice_on(tank: Tank, known: SpeciesTable, wishes: [Wish]) -> Advice {
  proved require are_rows(wishes, known)
  claim never panics except ["deep recursion"]
  claim succeeds and result is not :too_many_species
  claim if succeeds and result is :revise(revision) {
    check(tank, known, revision.proposal) returns :accepted(pass) and pass.water == revision.water
  }

  claim if succeeds and result is :revise(revision) {
    not revision.proposal.is_empty()
      and adds_no_species(revision.proposal, wishes)
      and keeps_owned(revision.proposal, wishes)
      and shows_owned(revision.proposal, wishes)
      and lists_changes(revision.changes, wishes, counts_in(revision.proposal, wishes))
  }

  claim if succeeds and result is :nothing_fits {
    every wish in wishes { wish.owned == 0 }
  }

  // Nothing that a customer could type in instead shows the advice to be wrong.
  claim every rival: List<Request> {
    if adds_no_species(rival, wishes)
        and keeps_owned(rival, wishes)
        and check(tank, known, rival) returns :accepted(_) {
      succeeds and stands_against(result, rival, wishes)
    }
  } by {
    passing_rival_is_allowed(tank, known, wishes, rival)
  }

  counts = nearest_counts(tank, wishes) else {
    owned_alone = wishes.map(wish => if wish.owned > 0 { Int(wish.fewest()) } else { 0 })
    return :owned_conflict(rejection(tank, known, wishes, owned_alone))
  }

  if counts.all(count => count == 0) {
    proof only_empty_plans_are_allowed(tank, wishes, counts)
    return :nothing_fits
  }

  advised = write_out(wishes, counts)
  prove counts_in(advised, wishes) == counts
  proof check_agrees(tank, known, wishes, counts, advised)
  :accepted(pass) = check(tank, known, advised) else panic("the nearest plan passes")
  :revise(Revision {
    changes: changes(tank, known, wishes, counts),
    proposal: advised,
    water: pass.water,
  })
}

fn changes(tank: Tank, known: SpeciesTable, wishes: [Wish], counts: [Int]) -> List<Change> {
  proved require are_rows(wishes, known), is_nearest(counts, tank, wishes)
  claim never panics
  claim succeeds and lists_changes(result, wishes, counts)

  var found = List<Change>()
  for at, wish in wishes {
    invariant found.size <= at and lists_changes(found, wishes, counts[..at])

    if counts[at] == wish.asked { continue }
    var put_back = copy counts
    put_back[at] = if counts[at] == 0 { wish.species.min_shoal } else { wish.asked }
    proof putting_back_is_nearer(wishes, counts, put_back, at)
    reason = rejection(tank, known, wishes, put_back)
    found.push(Change { species: wish.species, from: wish.asked, to: counts[at], reason })
  }

  found
}

// Writes out the plan that has these counts, with no line for a species that's left out.
fn write_out(wishes: [Wish], counts: [Int]) -> List<Request> {
  proved require counts.size == wishes.size, wishes.all_distinct(wish => key_of(wish.species.name))
  proved require every at in 0..wishes.size { counts[at] >= wishes[at].owned }
  claim never panics
  claim is_written_out(result, wishes, counts)
  claim shows_owned(result, wishes)

  var lines = List<Request>()
  for at, wish in wishes {
    invariant lines.size <= at and is_written_out(lines, wishes[..at], counts[..at])
    invariant shows_owned(lines, wishes[..at])

    if counts[at] > 0 {
      lines.push(Request { species: wish.species.name, count: counts[at], owned: wish.owned })
    }
  }

  lines
}

fn rejection(tank: Tank, known: SpeciesTable, wishes: [Wish], counts: [Int]) -> Conflict {
  proved require are_rows(wishes, known), counts.size == wishes.size
  proved require every at in 0..wishes.size { counts[at] >= wishes[at].owned }
  proved require not is_allowed(tank, wishes, counts)
  claim never panics
  claim succeeds

  lines = write_out(wishes, counts)
  proof check_agrees(tank, known, wishes, counts, lines)
  :rejected(conflict) = check(tank, known, lines) else panic("the search missed a plan")
  conflict
}
