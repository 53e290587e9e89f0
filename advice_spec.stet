// The specification of advice, and of the search in search.stet: which plans may be chosen, and
// which of two is nearer. This is only for claims. `counts` is a plan as a count for each wish, in
// the table's order, with 0 for a species that's left out.
import ./plans { Request, asked_for, owned_in, rows_named }
import ./rules { Tank }
import ./species { Species, SpeciesTable, key_of }
import ./water { Condition, Water }
import ./wishes { Wish }

// The plan has every fish that the customer owns, and no species that they didn't ask for.
pub spec fn respects(plan: [Request], proposal: [Request]) -> Bool {
  (every line in proposal {
    asked_for(plan, key_of(line.species)) >= owned_in(proposal, key_of(line.species))
  }) and every line in plan { asked_for(proposal, key_of(line.species)) > 0 }
}

// There's a wish for each species of the proposal, in the table's order, with its lines added up.
pub spec fn sums_up(wishes: [Wish], known: SpeciesTable, proposal: [Request]) -> Bool {
  wishes.map(wish => wish.species) == rows_named(known, proposal).map(row => row.value)
    and every wish in wishes {
      wish.asked == asked_for(proposal, key_of(wish.species.name))
        and wish.owned == owned_in(proposal, key_of(wish.species.name))
    }
}

pub spec fn counts_in(lines: [Request], wishes: [Wish]) -> [Int] {
  wishes.map(wish => asked_for(lines, key_of(wish.species.name)))
}

pub spec fn adds_no_species(lines: [Request], wishes: [Wish]) -> Bool {
  every line in lines {
    any wish in wishes { key_of(wish.species.name) == key_of(line.species) }
  }
}

pub spec fn keeps_owned(lines: [Request], wishes: [Wish]) -> Bool {
  every wish in wishes { asked_for(lines, key_of(wish.species.name)) >= wish.owned }
}

// Each line has its species' number owned, and each species that's owned has a line.
pub spec fn shows_owned(lines: [Request], wishes: [Wish]) -> Bool {
  (every line in lines {
    any wish in wishes {
      line.species == wish.species.name and line.owned == wish.owned
    }
  })
    and every wish in wishes {
      wish.owned == 0 or any line in lines {
        line.species == wish.species.name and line.owned == wish.owned
      }
    }
}

pub spec fn waters_meet(a: Water, b: Water) -> Bool {
  every condition: Condition {
    a.range(condition).min <= b.range(condition).max
      and b.range(condition).min <= a.range(condition).max
  }
}

pub spec fn is_good_count(tank: Tank, wish: Wish, count: Int) -> Bool {
  if count == 0 { return wish.owned == 0 }

  count >= wish.owned
    and count >= wish.species.min_shoal
    and (count == 1 or wish.species.adult_size > wish.species.largest_prey)
    and waters_meet(tank.water, wish.species.water)
}

pub spec fn are_good_tankmates(a: Species, b: Species) -> Bool {
  a.adult_size > b.largest_prey and b.adult_size > a.largest_prey and waters_meet(a.water, b.water)
}

// The counts, which may be for just the first few wishes, keep the owned fish and break no rule.
pub spec fn is_good_so_far(tank: Tank, wishes: [Wish], counts: [Int]) -> Bool {
  counts.size <= wishes.size
    and (every at in 0..counts.size { is_good_count(tank, wishes[at], counts[at]) })
    and (every b in 0..counts.size {
      every a in 0..b {
        if counts[a] > 0 and counts[b] > 0 {
          are_good_tankmates(wishes[a].species, wishes[b].species)
        }
      }
    })
    and floor_taken(wishes, counts) <= tank.floor.units
}

pub spec fn is_allowed(tank: Tank, wishes: [Wish], counts: [Int]) -> Bool {
  counts.size == wishes.size and is_good_so_far(tank, wishes, counts)
}

// In hundredths of a square centimeter.
pub spec fn floor_taken(wishes: [Wish], counts: [Int]) -> Int {
  require counts.size <= wishes.size

  range_list(0, counts.size).sum(at => counts[at] * wishes[at].species.territory.units)
}

pub spec fn species_kept(counts: [Int]) -> Int { counts.count(count => count > 0) }

pub spec fn distance(a: Int, b: Int) -> Int { max(a - b, b - a) }

pub spec fn fish_moved(wishes: [Wish], counts: [Int]) -> Int {
  require counts.size <= wishes.size

  range_list(0, counts.size).sum(at => distance(counts[at], wishes[at].asked))
}

// `a` has more fish of the first species on which the plans differ.
pub spec fn has_more_first(a: [Int], b: [Int]) -> Bool {
  require a.size == b.size

  any at in 0..a.size {
    a[at] > b[at] and every earlier in 0..at { a[earlier] == b[earlier] }
  }
}

pub spec fn is_nearer(a: [Int], b: [Int], wishes: [Wish]) -> Bool {
  require a.size == wishes.size, b.size == wishes.size

  if species_kept(a) != species_kept(b) { return species_kept(a) > species_kept(b) }
  if fish_moved(wishes, a) != fish_moved(wishes, b) {
    return fish_moved(wishes, a) < fish_moved(wishes, b)
  }

  if floor_taken(wishes, a) != floor_taken(wishes, b) {
    return floor_taken(wishes, a) < floor_taken(wishes, b)
  }

  has_more_first(a, b)
}

pub spec fn is_nearest(counts: [Int], tank: Tank, wishes: [Wish]) -> Bool {
  is_allowed(tank, wishes, counts) and every rival: List<Int> {
    if is_allowed(tank, wishes, rival) { not is_nearer(rival, counts, wishes) }
  }
}
