import random
import ./rules { Rule }
import ./samples { ask, defending, easygoing, range }
import ./species { Centimeters, Species, SquareCentimeters }

test "an empty tank passes" (tank: Tank) {
  expect check(tank, SpeciesTable.empty(), []) == :accepted(Pass { groups: [], water: tank.water })
}

test "a plan that passes comes with the water that suits the tank and everyone in it" {
  tank = Tank { floor: 100, water: Water { ph: range(7, 8) } }
  known = SpeciesTable([
    Species { ..easygoing("A"), water: Water { temperature: range(20, 26), ph: range(6, 7.5) } },
    Species {
      ..easygoing("B"),
      water: Water { temperature: range(24, 30), hardness: range(2, 9) },
    },
  ])
  expect check(tank, known, [ask("A", 1), ask("B", 1)]) == :accepted(Pass {
    groups: known.by_key.values().map(species => Group { species, count: 1 }),
    water: Water { temperature: range(24, 26), ph: range(7, 7.5), hardness: range(2, 9) },
  })
}

test "three territories aren't blamed while two of the species clash in another way" {
  known = SpeciesTable([
    defending("A", 40),
    defending("B", 40),
    Species { ..easygoing("C"), territory: 40, largest_prey: 5, adult_size: 20 },
  ])
  proposal = ["A", "B", "C"].map(name => ask(name, 1))
  expect check(Tank { floor: 100 }, known, proposal) is :rejected(conflict)
    and conflict.rule == :predation
    and conflict.groups.map(group => group.species.name) == ["C", "A"]
}

test "predation is shown before temperature, pH, hardness and territory, in that order" {
  (low, high) = (range(1, 2), range(3, 4))
  first = Species {
    ..easygoing("A"),
    water: Water { temperature: low, ph: low, hardness: low },
    territory: 60,
  }

  var second = Species {
    ..easygoing("B"),
    water: Water { temperature: high, ph: high, hardness: high },
    territory: 60,
    largest_prey: 5,
  }

  expect rule_shown(first, second) == :predation
  second.largest_prey = 0
  expect rule_shown(first, second) == :water(:temperature)
  second.water.temperature = low
  expect rule_shown(first, second) == :water(:ph)
  second.water.ph = low
  expect rule_shown(first, second) == :water(:hardness)
  second.water.hardness = low
  expect rule_shown(first, second) == :territory
}

fn rule_shown(first: Species, second: Species) -> Rule? {
  proposal = [first, second].map(species => ask(species.name, 1))
  verdict = check(Tank { floor: 100 }, SpeciesTable([first, second]), proposal)
  if verdict is :rejected(conflict) { conflict.rule } else { none }
}

// ## A slow model, written from the spec
// Its numbers are small, so that ranges touch, sizes tie and floors fill exactly. Most fish get
// along in most ways, or nearly every plan would be rejected for its first species.

type Level = Int where 0 <= it <= 4
data Span { low: Level, high: Level }

data Fish {
  spans: [Span; 3],  // temperature, pH and hardness
  min_shoal: Int,
  territory: Int,
  size: Int,
  largest_prey: Int,
  count: Int,
}

data ModelTank { spans: [Span; 3], floor: Int }

fn broken_rules(tank: ModelTank, stock: [Fish]) -> List<Rule> {
  var broken = List<Rule>()
  for at, condition in Condition.all {
    spans = [tank.spans[at]] + stock.map(fish => fish.spans[at])
    if not [0, 1, 2, 3, 4].any(level => spans.all(span => span.low <= level <= span.high)) {
      broken.push(:water(condition))
    }
  }

  individuals = stock.flat_map(fish => List.filled(fish.count, fish))
  if stock.any(fish => fish.count < fish.min_shoal) { broken.push(:shoal) }
  if individuals.sum(fish => fish.territory) > tank.floor { broken.push(:territory) }
  for i, eater in individuals {
    for j, prey in individuals {
      if i != j and prey.size <= eater.largest_prey { broken.push_unique(:predation) }
    }
  }

  broken
}

// A conflict, with each species as its row in the table.
data Blame { rule: Rule, rows: List<Int> }

// The conflict that NOTES.md says to show. Each pair that clashes is tried, and each tie is settled
// by putting the row in the key.
fn blame_to_show(tank: ModelTank, stock: [Fish]) -> Blame? {
  for row, fish in stock {
    if broken_rules(tank, [fish]).first() is some(rule) { return Blame { rule, rows: [row] } }
  }

  rows = List.filled_by(stock.size, row => row)
  pairs = rows.flat_map(a => rows.filter(b => b != a).map(b => (a, b)))
  meals = pairs.filter(((eater, prey)) => stock[prey].size <= stock[eater].largest_prey)
  meal = meals.min_by(((eater, prey)) => {
    is_eater_smaller = (stock[eater].size, eater) < (stock[prey].size, prey)
    (smaller, other) = if is_eater_smaller { (eater, prey) } else { (prey, eater) }
    (stock[smaller].size, smaller, other, is_eater_smaller)
  })

  if meal is some((eater, prey)) { return Blame { rule: :predation, rows: [eater, prey] } }

  for at, condition in Condition.all {
    gaps = pairs.filter(((a, b)) => stock[a].spans[at].high < stock[b].spans[at].low)
    widest = gaps.min_by(((a, b)) => (stock[a].spans[at].high - stock[b].spans[at].low, a, b))
    if widest is some((a, b)) { return Blame { rule: :water(condition), rows: [a, b] } }
  }

  ranked = rows.sorted_by(row => (-stock[row].count * stock[row].territory, row))
  for size in 1..=ranked.size {
    if broken_rules(tank, ranked[..size].map(row => stock[row])).has(:territory) {
      return Blame { rule: :territory, rows: ranked[..size] }
    }
  }

  none
}

fn draw_span(edit rng: random.Rng) -> Span {
  if rng.below(5) > 0 { return Span { low: 0, high: 4 } }
  (a, b) = (rng.below(5), rng.below(5))
  Span { low: min(a, b), high: max(a, b) }
}

fn draw_spans(edit rng: random.Rng) -> [Span; 3] {
  [draw_span(edit rng), draw_span(edit rng), draw_span(edit rng)]
}

fn draw_fish(edit rng: random.Rng) -> Fish {
  Fish {
    spans: draw_spans(edit rng),
    min_shoal: if rng.below(8) == 0 { 2 } else { 1 },
    territory: rng.below(4),
    size: 1 + rng.below(4),
    largest_prey: if rng.below(8) == 0 { rng.below(4) } else { 0 },
    count: 1 + rng.below(3),
  }
}

fn water_of(spans: [Span; 3]) -> Water {
  ranges = spans.map(span => range(Reading(span.low), Reading(span.high)))
  Water { temperature: ranges[0], ph: ranges[1], hardness: ranges[2] }
}

fn species_of(number: Int, fish: Fish) -> Species {
  Species {
    name: "{number}",
    water: water_of(fish.spans),
    min_shoal: fish.min_shoal,
    territory: SquareCentimeters(fish.territory),
    adult_size: Centimeters(fish.size),
    largest_prey: Centimeters(fish.largest_prey),
  }
}

// Draws a plan, compares its verdict with the model's, and returns the conflict if there is one.
fn try_against_model(seed: u64) -> Conflict? {
  var rng = random.new(seed)
  model_tank = ModelTank { spans: draw_spans(edit rng), floor: 4 + rng.below(16) }
  stock = List.filled_by(rng.below(7), _ => draw_fish(edit rng))
  tank = Tank { floor: SquareCentimeters(model_tank.floor), water: water_of(model_tank.spans) }
  known = SpeciesTable(List.filled_by(stock.size, at => species_of(at, stock[at])))

  // Each fish gets a line of its own, so that the lines have to be added up.
  var proposal = List<Request>()
  for at, fish in stock { proposal.grow_by(fish.count, ask("{at}", 1)) }

  verdict = check(tank, known, proposal)
  rng.shuffle(edit proposal)
  expect check(tank, known, proposal) == verdict
  expect (verdict is :accepted(_)) == broken_rules(model_tank, stock).is_empty()
  if verdict is :accepted(pass) {
    expect pass.groups.map(group => (group.species, Int(group.count)))
      == List.filled_by(stock.size, at => (species_of(at, stock[at]), stock[at].count))
  }

  :rejected(conflict) = verdict else return none
  rows = conflict.groups.map(group => group.species.name.to_int() else panic("a number"))
  expect blame_to_show(model_tank, stock) == Blame { rule: conflict.rule, rows }

  blamed = rows.map(row => stock[row])
  expect conflict.groups.map(group => Int(group.count)) == blamed.map(fish => fish.count)
  expect broken_rules(model_tank, blamed).has(conflict.rule)
  for at in 0..blamed.size {
    expect broken_rules(model_tank, blamed[..at] + blamed[at + 1..]).is_empty()
  }

  conflict
}

test "verdicts agree with the model" (seed: u64) { _ = try_against_model(seed) }

test "the model's plans reach every kind of conflict" {
  var seen = Set<(Rule, Int)>()
  for seed in 0..3000 {
    if try_against_model(u64(seed)) is some(conflict) {
      seen.add((conflict.rule, conflict.groups.size))
    }
  }

  for condition in Condition.all {
    expect seen.has((:water(condition), 1)) and seen.has((:water(condition), 2))
  }

  expect seen.has((:shoal, 1)) and seen.has((:predation, 1)) and seen.has((:predation, 2))
  for size in 1..=5 { expect seen.has((:territory, size)) }
}
