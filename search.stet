// Finds the head counts that pass and are nearest to a wish list. It tries each set of species that
// can live together in their smallest numbers, and then gives the spare floor to more of their
// fish. That's exponential in the number of species, but doesn't depend on the head counts.
// advice_spec.stet says what it has to find.
part proofs/search

import ./advice_spec {
  are_good_tankmates, distance, fish_moved, floor_taken, has_more_first, is_allowed, is_good_count,
  is_good_so_far, is_nearer, species_kept,
}
import ./conflicts { can_eat }
import ./rules { Tank }
import ./species { Species }
import ./wishes { Wish }

// Returns a count for each wish, which is 0 for a species that's left out, or none if no plan keeps
// the owned fish. `wishes` is in the table's order.
pub fn nearest_counts(tank: Tank, wishes: [Wish]) -> List<Int>? {
  claim never panics except ["deep recursion"]
  claim terminates
  claim if result is some(counts) { is_allowed(tank, wishes, counts) }
  claim every rival: List<Int> {
    if is_allowed(tank, wishes, rival) {
      result is some(counts) and not is_nearer(rival, counts, wishes)
    }
  }

  positions = List.filled_by(wishes.size, at => at)
  smallest_first = positions.sorted_by(at => wishes[at].species.territory)

  var best: Candidate? = none
  Search { tank, wishes, smallest_first }.explore([], tank.floor.units, edit best)
  best?.counts
}

// `smallest_first` has the wishes' positions by the floor that one fish defends, and then in order.
type Search { tank: Tank, wishes: [Wish], smallest_first: List<Int> }
  claim is_serving_order(@smallest_first, @wishes)

// A plan that passes. `moved` is the fish added and taken away, and `free` is the floor that's
// left, in hundredths of a square centimeter.
data Candidate { counts: List<Int>, kept: Int, moved: i128, free: Int } where moved >= 0

// The tuples are compared from the left, which gives README.md's order of plans: the most species
// kept, the fewest fish moved, the least floor defended (so the most that's free), and then more
// fish of the first species on which they differ.
fn Candidate.beats(self, other: Candidate) -> Bool {
  claim never panics

  (@kept, -@moved, @free, @counts[..]) > (other.kept, -other.moved, other.free, other.counts[..])
}

// Tries each way to go on from `chosen`, which gives the first few species no fish or their fewest,
// and leaves `free` of the floor.
// allow(deep-input): there's one level for each species, and advice takes at most 20
fn Search.explore(self, chosen: [Int], free: Int, edit best: Candidate?) {
  proved require is_good_so_far(@tank, @wishes, chosen), is_minimal(@wishes, chosen)
  proved require free == @tank.floor.units - floor_taken(@wishes, chosen)
  proved require is_sound(best, @tank, @wishes)
  decreases @wishes.size - chosen.size
  claim never panics except ["deep recursion"]
  claim is_sound(best, @tank, @wishes)
  claim every rival: List<Int> {
    if is_allowed(@tank, @wishes, rival)
        and (follows(rival, chosen) or withstands(old best, rival, @wishes)) {
      withstands(best, rival, @wishes)
    }
  }

  // Species kept come first, so this branch can't win if it would trail the leader even with every
  // species that's still undecided. One that could tie goes on, since it may win on the rest.
  most_kept = @wishes.size - chosen.count(count => count == 0)
  proof kept_at_most(chosen)
  if best is some(leader) and most_kept < leader.kept { return }

  if chosen.size == @wishes.size {
    candidate = @fill_floor(chosen, free)
    proof nearer_one_withstands(@tank, @wishes, candidate, best)
    if best is some(leader) and not candidate.beats(leader) { return }
    best = candidate
    return
  }

  wish = @wishes[chosen.size]
  needed = i128(wish.fewest()) * i128(wish.species.territory.units)
  proof good_after_push(@tank, @wishes, chosen, wish.fewest())
  proof good_after_push(@tank, @wishes, chosen, 0)
  proof each_rival_takes_a_branch(@tank, @wishes, chosen)
  if needed <= free and @can_join(chosen, wish) {
    @explore(chosen + [wish.fewest()], free - Int(needed), edit best)
  }

  if wish.owned == 0 { @explore(chosen + [0], free, edit best) }
}

// Applies every rule but territory. Ranges that overlap two by two all share a reading, so it's
// enough to compare the water in pairs.
fn Search.can_join(self, chosen: [Int], wish: Wish) -> Bool {
  proved require chosen.size <= @wishes.size
  claim result
    == (is_good_count(@tank, wish, wish.fewest()) and suits_chosen(@wishes, chosen, wish))

  if wish.fewest() > wish.ideal() or @tank.water.clash(wish.species.water) is not none {
    return false
  }

  for at, count in chosen {
    if count > 0 and not get_along(@wishes[at].species, wish.species) { return false }
  }

  true
}

fn get_along(a: Species, b: Species) -> Bool {
  claim result == are_good_tankmates(a, b)

  not can_eat(a, b) and not can_eat(b, a) and a.water.clash(b.water) is none
}

// Raises the chosen species toward their ideal counts. Each fish that's put back is one change
// fewer, whatever its species, so those that defend the least floor go first.
fn Search.fill_floor(self, chosen: [Int], spare: Int) -> Candidate {
  proved require is_allowed(@tank, @wishes, chosen), is_minimal(@wishes, chosen)
  proved require spare == @tank.floor.units - floor_taken(@wishes, chosen)
  claim never panics
  claim result.is_scored(@tank, @wishes) and is_allowed(@tank, @wishes, result.counts)
  claim every rival: List<Int> {
    if is_allowed(@tank, @wishes, rival) and follows(rival, chosen) {
      not is_nearer(rival, result.counts, @wishes)
    }
  }

  var counts = copy chosen, free = spare
  for step, at in @smallest_first {
    invariant counts.size == chosen.size and follows(counts, chosen)
    invariant 0 <= free == @tank.floor.units - floor_taken(@wishes, counts)
    invariant every row in 0..counts.size { chosen[row] <= counts[row] <= @wishes[row].ideal() }
    invariant every later in step..@smallest_first.size {
      counts[@smallest_first[later]] == chosen[@smallest_first[later]]
    }

    invariant every done in 0..step { is_served(@wishes, counts, free, @smallest_first[done]) }

    if chosen[at] == 0 { continue }
    territory = @wishes[at].species.territory.units
    wanted = @wishes[at].ideal() - chosen[at]
    added = if territory == 0 { wanted } else { min(wanted, free / territory) }
    proof floor_after_change(@wishes, counts, at, counts[at] + added)
    counts[at] += added
    free -= added * territory
  }

  prove is_allowed(@tank, @wishes, counts)
  prove every at in 0..counts.size { is_served(@wishes, counts, free, at) }
  prove every rival: List<Int> {
    if is_allowed(@tank, @wishes, rival) and follows(rival, chosen) {
      not is_nearer(rival, counts, @wishes)
    }
  } by {
    served_is_nearest(@tank, @wishes, counts, rival)
  }

  var moved = i128(0)
  for at, count in counts {
    invariant moved == fish_moved(@wishes, counts[..at]) and 0 <= moved <= at * Int.max_value()

    proof moved_by_last(@wishes, counts[..at + 1])
    moved += (@wishes[at].asked - count).abs()
  }

  Candidate { kept: counts.count(count => count > 0), counts, moved, free }
}
