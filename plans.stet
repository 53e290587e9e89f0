// Turns a proposal, as someone wrote it, into a plan that doesn't depend on how it was written.

pub module

import ./species { HeadCount, Species, SpeciesTable, key_of }

// One line of a proposal. Several lines may name the same species. `owned` is how many of the
// line's fish are already in the tank, which only matters to advice.
pub data Request { species: Text, count: HeadCount, owned: Int = 0 } where 0 <= owned <= count

// All the fish of one species.
pub data Group { species: Species, count: HeadCount }

// One group for each species that was asked for, in the table's order.
pub type Plan { pub readonly groups: List<Group> }
  claim @groups.all_distinct(group => group.species.name)

pub type ProposalError = unknown_species(Text) | too_many(Text)

ProposalError is Shown {
  fn text(self) -> Text {
    match self {
      :unknown_species(name) => "\"{name}\" isn't in the species table"
      :too_many(name) => "the counts for \"{name}\" add up to more than {Int.max_value()}"
    }
  }
}

// How many fish the proposal asks for under the name that has this key.
pub spec fn asked_for(proposal: [Request], key: Str) -> Int {
  claim result >= 0

  proposal.sum(request => if key_of(request.species) == key { request.count } else { 0 })
}

// How many of those are already owned.
pub spec fn owned_in(proposal: [Request], key: Str) -> Int {
  claim 0 <= result <= asked_for(proposal, key)

  proposal.sum(request => if key_of(request.species) == key { request.owned } else { 0 })
}

// Every species is in the table, and its head count fits in an Int.
pub spec fn is_readable(known: SpeciesTable, proposal: [Request]) -> Bool {
  every request in proposal {
    known.by_key.has(key_of(request.species))
      and asked_for(proposal, key_of(request.species)) <= Int.max_value()
  }
}

// It's the first name in the proposal that the table doesn't have, as it was typed.
pub spec fn is_first_unknown(name: Str, known: SpeciesTable, proposal: [Request]) -> Bool {
  proposal.first_where(request => not known.by_key.has(key_of(request.species))) is some(first)
    and first.species == name
}

// The groups are the table's rows for just the species that were asked for, with all their fish.
pub spec fn stands_for(groups: [Group], known: SpeciesTable, proposal: [Request]) -> Bool {
  (every group in groups {
    known.by_key.get(key_of(group.species.name)) == group.species
      and group.count == asked_for(proposal, key_of(group.species.name))
  })
    and every request in proposal {
      any group in groups { key_of(group.species.name) == key_of(request.species) }
    }
}

// The table's rows that the proposal names, in the table's order.
pub spec fn rows_named(known: SpeciesTable, proposal: [Request]) -> [MapEntry<Text, Species>] {
  known.by_key.entry_list().filter(row => asked_for(proposal, row.key) > 0)
}

pub fn Plan.new(known: SpeciesTable, proposal: [Request]) -> Plan fails ProposalError {
  claim succeeds == is_readable(known, proposal)
  claim if fails ProposalError.unknown_species(name) { is_first_unknown(name, known, proposal) }
  claim if fails ProposalError.too_many(name) {
    asked_for(proposal, key_of(name)) > Int.max_value()
  }

  claim if succeeds { stands_for(result.groups, known, proposal) }
  claim if succeeds {
    result.groups.map(group => group.species) == rows_named(known, proposal).map(row => row.value)
  }

  counts = head_counts(known, proposal)
  rows = known.by_key.filter((key, _) => counts.has(key))
  prove rows.entry_list() == rows_named(known, proposal)
  Plan { groups: rows.map((key, species) => Group { species, count: counts[key] }) }
}

pub proof fn plan_ignores_order(known: SpeciesTable, a: [Request], b: [Request]) {
  require is_permutation(a, b)
  claim is_readable(known, a) == is_readable(known, b)
  claim if Plan(known, a) returns first and Plan(known, b) returns second { first == second }

  // A plan depends on the proposal only through these sums, which no order changes.
  prove every key: Text { asked_for(a, key) == asked_for(b, key) }
}

fn head_counts(known: SpeciesTable, proposal: [Request]) -> Map<Text, HeadCount> {
  claim succeeds == is_readable(known, proposal)
  claim if fails ProposalError.unknown_species(name) { is_first_unknown(name, known, proposal) }
  claim if fails ProposalError.too_many(name) {
    asked_for(proposal, key_of(name)) > Int.max_value()
  }

  claim if succeeds {
    every key: Text { (result.get(key) else 0) == asked_for(proposal, key) }
  }

  var counts = Map<Text, HeadCount>()
  for at, request in proposal {
    invariant every key: Text { (counts.get(key) else 0) == asked_for(proposal[..at], key) }

    key = key_of(request.species)
    if not known.by_key.has(key) { fail ProposalError.unknown_species(request.species) }
    so_far: Int = counts.get(key) else 0
    counts[key] =
      so_far.checked_add(request.count) else fail ProposalError.too_many(request.species)
  }

  counts
}
