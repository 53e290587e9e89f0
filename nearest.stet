// Finds the head counts that pass and are nearest to a wish list. It tries each set of species that
// can live together in their smallest numbers, and then gives the spare floor to more of their
// fish. That's exponential in the number of species, but doesn't depend on the head counts.
import ./conflicts { can_eat }
import ./rules { Tank }
import ./species { HeadCount, Species }

// All that a proposal says about one species.
pub data Wish { species: Species, asked: HeadCount, owned: Int } where 0 <= owned <= asked

// The fewest fish that the species can be kept with.
pub fn Wish.fewest(self) -> HeadCount { max(@species.min_shoal, @owned) }

// The count that it would get if the floor had no limit.
fn Wish.ideal(self) -> HeadCount {
  if can_eat(@species, @species) { 1 } else { max(@asked, @fewest()) }
}

// Returns a count for each wish, which is 0 for a species that's left out, or none if no plan keeps
// the owned fish. `wishes` is in the table's order.
pub fn nearest_counts(tank: Tank, wishes: [Wish]) -> List<Int>? {
  positions = List.filled_by(wishes.size, at => at)
  smallest_first = positions.sorted_by(at => wishes[at].species.territory)

  var best: Candidate? = none
  Search { tank, wishes, smallest_first }.explore([], tank.floor.units, edit best)
  best?.counts
}

// `smallest_first` has the wishes' positions by the floor that one fish defends, and then in order.
type Search { tank: Tank, wishes: [Wish], smallest_first: List<Int> }

// A plan that passes. `moved` is the fish added and taken away, and `free` is the floor that's
// left, in hundredths of a square centimeter.
data Candidate { counts: List<Int>, kept: Int, moved: i128, free: Int }

fn Candidate.beats(self, other: Candidate) -> Bool {
  (@kept, -@moved, @free, @counts[..]) > (other.kept, -other.moved, other.free, other.counts[..])
}

// Tries each way to go on from `chosen`, which gives the first few species no fish or their fewest,
// and leaves `free` of the floor.
fn Search.explore(self, chosen: [Int], free: Int, edit best: Candidate?) {
  most_kept = @wishes.size - chosen.count(count => count == 0)
  if best is some(leader) and most_kept < leader.kept { return }

  if chosen.size == @wishes.size {
    candidate = @fill_floor(chosen, free)
    if best is some(leader) and not candidate.beats(leader) { return }
    best = candidate
    return
  }

  wish = @wishes[chosen.size]
  needed = i128(wish.fewest()) * i128(wish.species.territory.units)
  if needed <= free and @can_join(chosen, wish) {
    @explore(chosen + [wish.fewest()], free - Int(needed), edit best)
  }

  if wish.owned == 0 { @explore(chosen + [0], free, edit best) }
}

// Applies every rule but territory. Ranges that overlap two by two all share a reading, so it's
// enough to compare the water in pairs.
fn Search.can_join(self, chosen: [Int], wish: Wish) -> Bool {
  if wish.fewest() > wish.ideal() or @tank.water.clash(wish.species.water) is not none {
    return false
  }

  for at, count in chosen {
    if count > 0 and not get_along(@wishes[at].species, wish.species) { return false }
  }

  true
}

fn get_along(a: Species, b: Species) -> Bool {
  not can_eat(a, b) and not can_eat(b, a) and a.water.clash(b.water) is none
}

// Raises the chosen species toward their ideal counts. Each fish that's put back is one change
// fewer, whatever its species, so those that defend the least floor go first.
fn Search.fill_floor(self, chosen: [Int], spare: Int) -> Candidate {
  var counts = copy chosen, free = spare
  for at in @smallest_first {
    if chosen[at] == 0 { continue }
    territory = @wishes[at].species.territory.units
    wanted = @wishes[at].ideal() - chosen[at]
    added = if territory == 0 { wanted } else { min(wanted, free / territory) }
    counts[at] += added
    free -= added * territory
  }

  var moved = i128(0)
  for at, count in counts { moved += (@wishes[at].asked - count).abs() }
  Candidate { kept: counts.count(count => count > 0), counts, moved, free }
}
