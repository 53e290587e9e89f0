import random
import ./samples { ask, defending, draw_tank, draw_wishes, easygoing, group, proposal_of, table_of }

const small = Tank { floor: 100 }

fn neon() -> Species { Species { ..easygoing("Neon"), min_shoal: 6, adult_size: 3 } }

fn angel() -> Species {
  Species { ..easygoing("Angel"), territory: 60, largest_prey: 4 }
}

fn shop() -> SpeciesTable { SpeciesTable([neon(), angel(), easygoing("Cory")]) }

test "a pass gets no advice, and a mistake is still a mistake" {
  expect advise(small, shop(), [ask("Neon", 6, owned: 2)]) is none
  expect advise(small, shop(), []) is none
  expect advise(small, shop(), [ask("Neon", 1), ask("Gupy", 1)]) fails :unknown_species("Gupy")
}

test "advice has the changes, their reasons and a proposal that passes" {
  proposal = [
    ask("cory", 1, owned: 1),
    ask("angel", 2),
    ask("NEON", 2, owned: 1),
    ask("Cory", 3, 2),
  ]
  expect advise(small, shop(), proposal) == :revise(Revision {
    changes: [
      Change {
        species: neon(),
        from: 2,
        to: 6,
        reason: Conflict { rule: :shoal, groups: [group(neon(), 2)] },
      },
      // Two angels would be rejected for their territory, but they're put back as one.
      Change {
        species: angel(),
        from: 2,
        to: 0,
        reason: Conflict { rule: :predation, groups: [group(angel(), 1), group(neon(), 6)] },
      },
    ],
    proposal: [ask("Neon", 6, owned: 1), ask("Cory", 4, owned: 3)],
    water: Water {},
  })
}

test "owned fish that can't stay are judged alone, at their number or their shoal's" {
  (owned, judged) = each((2, HeadCount(6)), (7, HeadCount(7)))
  expect advise(small, shop(), [ask("Neon", 9, owned), ask("Angel", 3, owned: 1), ask("Cory", 1)])
    == :owned_conflict(Conflict {
      rule: :predation,
      groups: [group(angel(), 1), group(neon(), judged)],
    })
}

test "an empty tank is never advised" {
  expect advise(Tank { floor: 59 }, shop(), [ask("Angel", 1)]) == :nothing_fits
  expect advise(Tank { floor: 59 }, shop(), [ask("Angel", 1, owned: 1)]) is some(:owned_conflict(_))
}

test "the limit is on the species of a list that's rejected, and comes before any other answer" {
  listed = List.filled_by(21, row => defending("{row}", 1))
  (known, lines) = (SpeciesTable(listed), listed.map(species => ask(species.name, 1)))
  expect advise(Tank { floor: 21 }, known, lines) is none
  expect advise(Tank { floor: 20 }, known, lines) == :too_many_species
  expect advise(Tank { floor: 0 }, known, lines + [ask("0", 1, owned: 1)]) == :too_many_species
  expect advise(Tank { floor: 20 }, known, lines[1..] + lines[1..]) is some(:revise(_))
}

// Advice has to add these lines up again, and match their names in another case.
fn line_for_each_fish(line: Request) -> List<Request> {
  List.filled_by(line.count, fish => {
    ask(line.species.upper_ascii(), 1, owned: if fish < line.owned { 1 } else { 0 })
  })
}

// Draws a wish list, and holds its advice to what README.md promises.
fn try_advice(seed: u64) -> Advice? {
  var rng = random.new(seed)
  (tank, wishes) = (draw_tank(edit rng), draw_wishes(edit rng))
  known = table_of(wishes)
  var lines = proposal_of(wishes).flat_map(line_for_each_fish)

  advice = advise(tank, known, lines)
  rng.shuffle(edit lines)
  expect advise(tank, known, lines) == advice
  expect (advice is none) == (check(tank, known, lines) is :accepted(_))

  some(:revise(revision)) = advice else return advice
  expect check(tank, known, revision.proposal) is :accepted(pass) and pass.water == revision.water
  for wish in wishes {
    (own, others) = (
      revision.proposal.filter(line => line.species == wish.species.name),
      revision.proposal.filter(line => line.species != wish.species.name),
    )
    count = own.sum(line => Int(line.count))
    expect count >= wish.owned and own.sum(line => line.owned) == wish.owned

    listed = revision.changes.filter(change => change.species == wish.species)
    expect listed.size == if count == wish.asked { 0 } else { 1 }
    for change in listed {
      put_back =
        ask(wish.species.name, if count == 0 { wish.species.min_shoal } else { wish.asked })
      expect change.from == wish.asked and change.to == count
      expect check(tank, known, others + [put_back]) == :rejected(change.reason)
    }
  }

  advice
}

test "advice passes, keeps the owned fish, explains each change and ignores order" (seed: u64) {
  _ = try_advice(seed)
}

test "the drawn lists reach each kind of advice, and each reason" {
  answers = List.filled_by(1000, seed => try_advice(u64(seed)))
  expect answers.has(none) and answers.has(:nothing_fits)
  expect answers.any(answer => answer is some(:owned_conflict(_)))

  var reasons = Set<rules.Rule>()
  for answer in answers {
    if answer is some(:revise(revision)) {
      reasons.extend(revision.changes.map(change => change.reason.rule))
    }
  }

  expect reasons.size == 6
}
