part of advice

// ## What the claims say about advice
// `rival`, which passes, keeps the owned fish and adds no species, doesn't show the advice to be
// wrong.
spec fn stands_against(advice: Advice, rival: [Request], wishes: [Wish]) -> Bool {
  match advice {
    :revise(revision) =>
      not is_nearer(counts_in(rival, wishes), counts_in(revision.proposal, wishes), wishes)
    :nothing_fits => rival.is_empty()
    :too_many_species | :owned_conflict(_) => false
  }
}

// There's a change for just the species whose counts aren't those asked for, with both numbers.
spec fn lists_changes(listed: [Change], wishes: [Wish], counts: [Int]) -> Bool {
  counts.size <= wishes.size
    and (every change in listed {
      any at in 0..counts.size {
        change.species == wishes[at].species
          and change.from == wishes[at].asked
          and change.to == counts[at]
          and change.from != change.to
      }
    })
    and every at in 0..counts.size {
      counts[at] == wishes[at].asked
        or any change in listed { change.species == wishes[at].species }
    }
}

// ## Steps of the proofs
// The wishes are for rows of the table, and no two for the same one.
spec fn are_rows(wishes: [Wish], known: SpeciesTable) -> Bool {
  wishes.all_distinct(wish => key_of(wish.species.name))
    and every wish in wishes { known.by_key.get(key_of(wish.species.name)) == wish.species }
}

spec fn is_written_out(lines: [Request], wishes: [Wish], counts: [Int]) -> Bool {
  adds_no_species(lines, wishes) and counts.size == wishes.size and every at in 0..wishes.size {
    counts[at] == asked_for(lines, key_of(wishes[at].species.name))
  }
}

// The groups are the species whose counts aren't 0, in any order.
spec fn are_stocked(groups: [Group], wishes: [Wish], counts: [Int]) -> Bool {
  counts.size <= wishes.size
    and wishes.all_distinct(wish => wish.species.name)
    and groups.all_distinct(group => group.species.name)
    and (every group in groups {
      any at in 0..counts.size {
        group.species == wishes[at].species and group.count == counts[at]
      }
    })
    and every at in 0..counts.size {
      counts[at] == 0 or any group in groups {
        group.species == wishes[at].species and group.count == counts[at]
      }
    }
}

// The search and `check` agree on every plan that keeps the owned fish.
proof fn check_agrees(
  tank: Tank,
  known: SpeciesTable,
  wishes: [Wish],
  counts: [Int],
  lines: [Request],
) {
  require are_rows(wishes, known), is_written_out(lines, wishes, counts)
  require every at in 0..wishes.size { wishes[at].owned <= counts[at] <= Int.max_value() }
  claim is_readable(known, lines)
  claim if check(tank, known, lines) returns verdict {
    (verdict is :accepted(_)) == is_allowed(tank, wishes, counts)
  }

  if Plan(known, lines) returns plan {
    prove are_stocked(plan.groups, wishes, counts)
    floors_agree(plan.groups, wishes, counts)
    if passes(tank, plan.groups) { passing_is_allowed(tank, plan.groups, wishes, counts) }
    if is_allowed(tank, wishes, counts) { allowed_passes(tank, plan.groups, wishes, counts) }
  }
}

proof fn floors_agree(groups: [Group], wishes: [Wish], counts: [Int]) {
  require are_stocked(groups, wishes, counts)
  decreases counts.size
  claim floor_defended(groups) == floor_taken(wishes, counts)

  if counts.size > 0 {
    last = counts.size - 1
    prove floor_taken(wishes, counts)
      == floor_taken(wishes, counts[..last]) + counts[last] * wishes[last].species.territory.units
    if groups.find_where(group => group.species == wishes[last].species) is some(at) {
      floors_agree(groups.without(at), wishes, counts[..last])
    } else {
      floors_agree(groups, wishes, counts[..last])
    }
  }
}

proof fn passing_is_allowed(tank: Tank, groups: [Group], wishes: [Wish], counts: [Int]) {
  require are_stocked(groups, wishes, counts), counts.size == wishes.size, passes(tank, groups)
  require every at in 0..wishes.size { wishes[at].owned <= counts[at] }
  claim is_allowed(tank, wishes, counts)

  floors_agree(groups, wishes, counts)
}

proof fn allowed_passes(tank: Tank, groups: [Group], wishes: [Wish], counts: [Int]) {
  require are_stocked(groups, wishes, counts), is_allowed(tank, wishes, counts)
  claim passes(tank, groups)

  floors_agree(groups, wishes, counts)
  prove every a in groups {
    every b in groups {
      waters_meet(a.species.water, b.species.water) and not threatens(a, b)
    }
  }

  prove every condition: Condition { obeys(tank, groups, :water(condition)) } by {
    pairs_share_water(tank, groups, condition)
  }
}

// If the ranges overlap two by two, the highest minimum is in them all.
proof fn pairs_share_water(tank: Tank, groups: [Group], condition: Condition) {
  require every group in groups { waters_meet(tank.water, group.species.water) }
  require every a in groups {
    every b in groups { waters_meet(a.species.water, b.species.water) }
  }

  claim obeys(tank, groups, :water(condition))

  least = tank.water.range(condition).min
  if groups.max_by(group => group.species.water.range(condition).min) is some(highest) {
    prove suits(tank, groups, condition, max(least, highest.species.water.range(condition).min))
  } else {
    prove suits(tank, groups, condition, least)
  }
}

proof fn passing_rival_is_allowed(
  tank: Tank,
  known: SpeciesTable,
  wishes: [Wish],
  rival: [Request],
) {
  require are_rows(wishes, known), adds_no_species(rival, wishes), keeps_owned(rival, wishes)
  require is_readable(known, rival)

  spec counts = counts_in(rival, wishes)
  claim every count in counts { 0 <= count <= Int.max_value() }
  claim if check(tank, known, rival) returns :accepted(_) { is_allowed(tank, wishes, counts) }
  claim rival.is_empty() or species_kept(counts) > 0

  check_agrees(tank, known, wishes, counts, rival)
}

proof fn only_empty_plans_are_allowed(tank: Tank, wishes: [Wish], counts: [Int]) {
  require is_nearest(counts, tank, wishes), every count in counts { count == 0 }
  claim every rival: List<Int> {
    if is_allowed(tank, wishes, rival) { species_kept(rival) == 0 }
  }
}

// It keeps one more species, or else it moves fewer fish.
proof fn putting_back_is_nearer(wishes: [Wish], counts: [Int], put_back: [Int], at: Int) {
  require counts.size == wishes.size, 0 <= at < counts.size, put_back.size == counts.size
  require put_back == counts.with_item_at(at, put_back[at]), put_back[at] > 0
  require counts[at] == 0
    or counts[at] > 0 and counts[at] != put_back[at] and put_back[at] == wishes[at].asked
  claim is_nearer(put_back, counts, wishes)

  // A species that was left out makes one more kept. One that wasn't makes fewer fish moved.
  if counts[at] > 0 {
    prove fish_moved(wishes, put_back) < fish_moved(wishes, counts)
  }
}
