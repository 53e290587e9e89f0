part of conflicts

// Taking species out never makes the rest clash over water, shoals or prey.
proof fn fewer_still_get_along(tank: Tank, groups: [Group], fewer: [Group]) {
  require passes_but_for_floor(tank, groups), every group in fewer { groups.has(group) }
  claim passes_but_for_floor(tank, fewer)
}

// If the members fit without the last, and it needs the least floor, they fit without any one.
proof fn overflow_has_no_bystanders(tank: Tank, members: [Group]) {
  require members.size > 0, passes_but_for_floor(tank, members)
  require floor_defended(members[..members.size - 1]) <= tank.floor.units
  require every member in members {
    floor_needed(member) >= floor_needed(members[members.size - 1])
  }

  claim every at in 0..members.size { passes(tank, members.without(at)) }
}
