part of harm

// Water that suits everyone does so at both ends of each of its ranges.
proof fn ends_suit(kept: Water, tank: Tank, groups: [Group]) {
  require is_all_that_suits(kept, tank, groups)
  claim is_within(kept, tank.water)
  claim every group in groups { is_within(kept, group.species.water) }

  prove every condition: Condition {
    suits(tank, groups, condition, kept.range(condition).min)
      and suits(tank, groups, condition, kept.range(condition).max)
  }
}

// The floor that a group's species takes, going by these lines of a proposal.
spec fn floor_asked(group: Group, lines: [Request]) -> Int {
  asked_for(lines, key_of(group.species.name)) * group.species.territory.units
}

// Adding up the floor by lines gives no more than adding it up by species.
proof fn floor_by_lines(groups: [Group], known: SpeciesTable, lines: [Request]) {
  require every line in lines {
    any group in groups {
      key_of(group.species.name) == key_of(line.species)
        and species_of(line, known) == group.species
    }
  }

  claim lines.sum(line => floor_for(line, known)) <= groups.sum(group => floor_asked(group, lines))

  if lines.last() is some(last) {
    earlier = lines[..lines.size - 1]
    floor_by_lines(groups, known, earlier)

    // The last line adds as much to its own species' floor as it adds to the sum by lines.
    prove every group in groups {
      floor_asked(group, lines) == floor_asked(group, earlier) + floor_asked(group, [last])
    }
  }
}
