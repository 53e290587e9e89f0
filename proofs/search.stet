part of search

// ## Spending the spare floor
// Each species has no fish, or its fewest.
spec fn is_minimal(wishes: [Wish], counts: [Int]) -> Bool {
  counts.size <= wishes.size
    and every at in 0..counts.size { counts[at] == 0 or counts[at] == wishes[at].fewest() }
}

// Of the species that `chosen` has decided on, `counts` keeps the same ones.
spec fn follows(counts: [Int], chosen: [Int]) -> Bool {
  chosen.size <= counts.size and every at in 0..chosen.size { (counts[at] > 0) == (chosen[at] > 0) }
}

spec fn territory_at(wishes: [Wish], at: Int) -> Int {
  require 0 <= at < wishes.size

  wishes[at].species.territory.units
}

spec fn is_served_before(wishes: [Wish], a: Int, b: Int) -> Bool {
  require 0 <= a < wishes.size, 0 <= b < wishes.size

  territory_at(wishes, a) < territory_at(wishes, b)
    or territory_at(wishes, a) == territory_at(wishes, b) and a < b
}

spec fn is_serving_order(order: [Int], wishes: [Wish]) -> Bool {
  (every at in order { 0 <= at < wishes.size })
    and (every at in 0..wishes.size { order.has(at) })
    and every b in 0..order.size {
      every a in 0..b { is_served_before(wishes, order[a], order[b]) }
    }
}

// If the species is short of its ideal, there's no room for another of its fish, and no species
// that's served after it has more than its fewest.
spec fn is_served(wishes: [Wish], counts: [Int], free: Int, at: Int) -> Bool {
  require 0 <= at < wishes.size, counts.size == wishes.size

  counts[at] <= wishes[at].ideal()
    and if 0 < counts[at] < wishes[at].ideal() {
      free < territory_at(wishes, at) and every later in 0..wishes.size {
        if is_served_before(wishes, at, later) { counts[later] <= wishes[later].fewest() }
      }
    }
}

proof fn floor_after_change(wishes: [Wish], counts: [Int], at: Int, count: Int) {
  require 0 <= at < counts.size <= wishes.size
  claim floor_taken(wishes, counts.with_item_at(at, count))
    == floor_taken(wishes, counts) + (count - counts[at]) * territory_at(wishes, at)

  last = counts.size - 1
  floor_by_last(wishes, counts)
  if at < last { floor_after_change(wishes, counts[..last], at, count) }
}

proof fn floor_by_last(wishes: [Wish], counts: [Int]) {
  require 0 < counts.size <= wishes.size
  claim floor_taken(wishes, counts)
    == floor_taken(wishes, counts[..counts.size - 1])
      + counts[counts.size - 1] * territory_at(wishes, counts.size - 1)
}

proof fn moved_by_last(wishes: [Wish], counts: [Int]) {
  require 0 < counts.size <= wishes.size
  claim fish_moved(wishes, counts)
    == fish_moved(wishes, counts[..counts.size - 1])
      + distance(counts[counts.size - 1], wishes[counts.size - 1].asked)
}

// A plan in which every species is served is the nearest of those that keep the same species.
//
// Say that each fish moved costs `price` of floor, where that's the territory of the first species
// to go short. No species could then cost less with another count, and less than `price` is free.
// So a rival that moved fewer fish would overflow the floor.
proof fn served_is_nearest(tank: Tank, wishes: [Wish], counts: [Int], rival: [Int]) {
  require is_allowed(tank, wishes, counts), is_allowed(tank, wishes, rival), follows(rival, counts)
  require every at in 0..wishes.size {
    is_served(wishes, counts, tank.floor.units - floor_taken(wishes, counts), at)
  }

  claim not is_nearer(rival, counts, wishes)

  price = price_of(wishes, counts, wishes.size)
  prove every at in 0..wishes.size { is_no_dearer(wishes[at], price, counts[at], rival[at]) } by {
    count_is_cheapest(tank, wishes[at], price, counts[at], rival[at])
  }

  costs_add_up(wishes, price, counts, rival)
  prove fish_moved(wishes, rival) >= fish_moved(wishes, counts)
  if fish_moved(wishes, rival) == fish_moved(wishes, counts) {
    // With as many fish moved, the rest of the cost is floor.
    prove floor_taken(wishes, rival) >= floor_taken(wishes, counts)
    if floor_taken(wishes, rival) == floor_taken(wishes, counts) and has_more_first(rival, counts) {
      // The first extra fish would have to be paid for by a later species, and none has one to
      // spare.
      prove every at in 0..wishes.size { rival[at] >= counts[at] }
      more_fish_take_more_floor(wishes, counts, rival)
    }
  }
}

// The least territory of any of the first `size` species that's short, or else more than any.
spec fn price_of(wishes: [Wish], counts: [Int], size: Int) -> Int {
  require 0 <= size <= wishes.size, counts.size == wishes.size
  claim every at in 0..size {
    if 0 < counts[at] < wishes[at].ideal() { result <= territory_at(wishes, at) }
  }

  claim result == Int.max_value() + 1 or any at in 0..size {
    0 < counts[at] < wishes[at].ideal() and result == territory_at(wishes, at)
  }

  if size == 0 { return Int.max_value() + 1 }
  at = size - 1
  earlier = price_of(wishes, counts, at)
  if 0 < counts[at] < wishes[at].ideal() { min(earlier, territory_at(wishes, at)) } else { earlier }
}

spec fn cost(wish: Wish, price: Int, count: Int) -> Int {
  price * distance(count, wish.asked) + count * wish.species.territory.units
}

// `count` costs no more than `other`. They only tie if the species' territory is the price.
spec fn is_no_dearer(wish: Wish, price: Int, count: Int, other: Int) -> Bool {
  count == other
    or cost(wish, price, count) < cost(wish, price, other)
    or cost(wish, price, count) == cost(wish, price, other)
      and wish.species.territory.units == price
      and wish.fewest() <= min(count, other)
      and max(count, other) <= wish.ideal()
}

proof fn count_is_cheapest(tank: Tank, wish: Wish, price: Int, count: Int, other: Int) {
  require is_good_count(tank, wish, count), is_good_count(tank, wish, other)
  require (count > 0) == (other > 0), price > 0, count <= wish.ideal()
  require if 0 < count < wish.ideal() { wish.species.territory.units >= price }
  require if count > wish.fewest() { wish.species.territory.units <= price }
  claim is_no_dearer(wish, price, count, other)
}

proof fn costs_add_up(wishes: [Wish], price: Int, a: [Int], b: [Int]) {
  require a.size == b.size <= wishes.size
  require every at in 0..a.size {
    cost(wishes[at], price, a[at]) <= cost(wishes[at], price, b[at])
  }

  spec saving = price * (fish_moved(wishes, b) - fish_moved(wishes, a))
    + floor_taken(wishes, b)
    - floor_taken(wishes, a)
  claim saving >= 0
  claim if saving == 0 {
    every at in 0..a.size {
      cost(wishes[at], price, a[at]) == cost(wishes[at], price, b[at])
    }
  }

  if a.size > 0 {
    costs_add_up(wishes, price, a[..a.size - 1], b[..a.size - 1])
    floor_by_last(wishes, a)
    floor_by_last(wishes, b)
    moved_by_last(wishes, a)
    moved_by_last(wishes, b)
  }
}

proof fn same_species_kept(a: [Int], b: [Int]) {
  require a.size == b.size, follows(a, b)
  claim species_kept(a) == species_kept(b)
}

proof fn more_fish_take_more_floor(wishes: [Wish], a: [Int], b: [Int]) {
  require a.size == b.size <= wishes.size, every at in 0..a.size { a[at] <= b[at] }
  claim floor_taken(wishes, a) <= floor_taken(wishes, b)
  claim if any at in 0..a.size { a[at] < b[at] and territory_at(wishes, at) > 0 } {
    floor_taken(wishes, a) < floor_taken(wishes, b)
  }

  if a.size > 0 {
    more_fish_take_more_floor(wishes, a[..a.size - 1], b[..a.size - 1])
    floor_by_last(wishes, a)
    floor_by_last(wishes, b)
  }
}

// ## Trying each set of species
// The candidate's figures are those of its counts.
spec fn Candidate.is_scored(self, tank: Tank, wishes: [Wish]) -> Bool {
  @counts.size == wishes.size
    and @kept == species_kept(@counts)
    and @moved == fish_moved(wishes, @counts)
    and @free == tank.floor.units - floor_taken(wishes, @counts)
}

spec fn is_sound(best: Candidate?, tank: Tank, wishes: [Wish]) -> Bool {
  if best is some(leader) {
    leader.is_scored(tank, wishes) and is_allowed(tank, wishes, leader.counts)
  }
}

// There's a best plan so far, and the rival isn't nearer.
spec fn withstands(best: Candidate?, rival: [Int], wishes: [Wish]) -> Bool {
  best is some(leader)
    and leader.counts.size == wishes.size
    and rival.size == wishes.size
    and not is_nearer(rival, leader.counts, wishes)
}

spec fn suits_chosen(wishes: [Wish], chosen: [Int], wish: Wish) -> Bool {
  require chosen.size <= wishes.size

  every at in 0..chosen.size {
    if chosen[at] > 0 { are_good_tankmates(wishes[at].species, wish.species) }
  }
}

proof fn good_after_push(tank: Tank, wishes: [Wish], chosen: [Int], count: Int) {
  require is_good_so_far(tank, wishes, chosen), chosen.size < wishes.size

  spec wish = wishes[chosen.size]
  spec floor = floor_taken(wishes, chosen) + count * wish.species.territory.units
  claim floor_taken(wishes, chosen + [count]) == floor
  claim is_good_so_far(tank, wishes, chosen + [count])
    == (is_good_count(tank, wish, count)
      and floor <= tank.floor.units
      and (count == 0 or suits_chosen(wishes, chosen, wish)))
}

// If a plan is allowed, so are the first few of its species in their smallest numbers.
proof fn fewest_are_good(tank: Tank, wishes: [Wish], plan: [Int], chosen: [Int]) {
  require is_allowed(tank, wishes, plan), follows(plan, chosen), is_minimal(wishes, chosen)
  claim is_good_so_far(tank, wishes, chosen)

  more_fish_take_more_floor(wishes, chosen, plan[..chosen.size])
  first_few_take_less_floor(wishes, plan, chosen.size)
}

proof fn first_few_take_less_floor(wishes: [Wish], counts: [Int], size: Int) {
  require 0 <= size <= counts.size <= wishes.size, every count in counts { count >= 0 }
  claim floor_taken(wishes, counts[..size]) <= floor_taken(wishes, counts)

  if size < counts.size {
    first_few_take_less_floor(wishes, counts[..counts.size - 1], size)
  }
}

proof fn each_rival_takes_a_branch(tank: Tank, wishes: [Wish], chosen: [Int]) {
  require is_minimal(wishes, chosen), chosen.size < wishes.size

  spec joined = chosen + [wishes[chosen.size].fewest()]
  claim every rival: List<Int> {
    if is_allowed(tank, wishes, rival) and follows(rival, chosen) {
      if rival[chosen.size] > 0 {
        follows(rival, joined) and is_good_so_far(tank, wishes, joined)
      } else {
        follows(rival, chosen + [0]) and wishes[chosen.size].owned == 0
      }
    }
  } by {
    if rival[chosen.size] > 0 { fewest_are_good(tank, wishes, rival, joined) }
  }
}

proof fn kept_at_most(chosen: [Int]) {
  claim every rival: List<Int> {
    if follows(rival, chosen) {
      species_kept(rival) <= rival.size - chosen.count(count => count == 0)
    }
  } by {
    same_species_kept(rival[..chosen.size], chosen)
  }
}

// Whichever of the two the search keeps withstands each rival that the other did.
proof fn nearer_one_withstands(tank: Tank, wishes: [Wish], candidate: Candidate, best: Candidate?) {
  require is_sound(candidate, tank, wishes), is_sound(best, tank, wishes)
  claim every rival: List<Int> {
    if best is some(leader)
        and (withstands(best, rival, wishes) or withstands(candidate, rival, wishes)) {
      withstands(if candidate.beats(leader) { candidate } else { leader }, rival, wishes)
    }
  } by {
    if best is some(leader) {
      beats_is_nearer(tank, wishes, candidate, leader)
      order_is_consistent(rival, candidate.counts, leader.counts, wishes)
    }
  }
}

proof fn beats_is_nearer(tank: Tank, wishes: [Wish], a: Candidate, b: Candidate) {
  require a.is_scored(tank, wishes), b.is_scored(tank, wishes)
  claim a.beats(b) == is_nearer(a.counts, b.counts, wishes)

  prove (a.counts > b.counts) == has_more_first(a.counts, b.counts)
}

proof fn order_is_consistent(a: [Int], b: [Int], c: [Int], wishes: [Wish]) {
  require a.size == wishes.size, b.size == wishes.size, c.size == wishes.size
  claim if is_nearer(a, b, wishes) and is_nearer(b, c, wishes) { is_nearer(a, c, wishes) }
  claim if is_nearer(a, c, wishes) { is_nearer(a, b, wishes) or is_nearer(b, c, wishes) }

  order_is_total(a, b, wishes)
}

proof fn order_is_total(a: [Int], b: [Int], wishes: [Wish]) {
  require a.size == wishes.size, b.size == wishes.size
  claim a == b or is_nearer(a, b, wishes) or is_nearer(b, a, wishes)
}
