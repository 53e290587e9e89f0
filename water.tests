import ./samples { range }

test "ranges that only touch still share one reading" {
  expect range(6, 6.8).overlap(range(6.8, 8)) == range(6.8, 6.8)
  expect range(6, 6.79).overlap(range(6.8, 8)) is none
}

test "water has to agree on every condition" {
  soft = Water { temperature: range(22, 26), hardness: range(1, 8) }
  hard = Water { temperature: range(24, 28), hardness: range(10, 20) }
  expect soft.clash(hard) == :hardness
  expect soft.overlap(hard) is none
  expect soft.overlap(Water { temperature: range(24, 28) })
    == Water { temperature: range(24, 26), hardness: range(1, 8) }
}

test "water with no limits agrees with any other" (water: Water) {
  expect Water {}.overlap(water) == water
}

// ## The figure to aim for
fn aim_in(condition: Condition, low: Reading, high: Reading) -> Reading {
  water = match condition {
    :temperature => Water { temperature: range(low, high) }
    :ph => Water { ph: range(low, high) }
    :hardness => Water { hardness: range(low, high) }
  }

  water.aim(condition)
}

test "the aim is the middle, to the nearest step" {
  expect aim_in(:temperature, 26, 27) == 26.5
  expect aim_in(:temperature, 24.4, 27.2) == 26
  expect aim_in(:temperature, -3, -1.4) == -2
  expect aim_in(:ph, 6.5, 7) == 6.8
  expect aim_in(:ph, 6.5, 8) == 7.2
  expect aim_in(:hardness, 6, 10) == 8
}

test "a middle that's halfway between two steps goes to the lower, below zero too" {
  expect aim_in(:temperature, 26, 26.5) == 26
  expect aim_in(:temperature, -1.5, 1) == -0.5
  expect aim_in(:ph, 6, 7) == 6.4
  expect aim_in(:hardness, 0, 1) == 0
}

test "the middle is rounded only once" {
  expect aim_in(:hardness, 6.01, 7) == 7
  expect aim_in(:hardness, 6, 6.99) == 6
  expect aim_in(:temperature, -1.49, 1) == 0
}

test "a range that holds no step gets its middle, and not a figure outside it" {
  expect aim_in(:temperature, 22.2, 22.2) == 22.2
  expect aim_in(:temperature, -0.4, -0.09) == -0.25
  expect aim_in(:ph, 6.85, 6.95) == 6.9
  expect aim_in(:ph, 7.5, 7.5) == 7.5
  expect aim_in(:hardness, 6.01, 6.98) == 6.49
}

test "the ends of what a reading holds have an aim too" {
  expect aim_in(:temperature, lowest, highest) == 0
  expect aim_in(:temperature, lowest, lowest) == lowest
  expect aim_in(:temperature, highest, highest) == highest
  expect aim_in(:hardness, highest - 1, highest) == 92233720368547758
}

// Tries every reading in the range, in hundredths. Of two that are as near, `min_by` gives the
// first.
fn slow_aim(low: Int, high: Int, spacing: Int) -> Int? {
  readings = List.filled_by(high - low + 1, at => low + at)
  steps = readings.filter(reading => reading % spacing == 0)
  choices = if steps.is_empty() { readings } else { steps }
  choices.min_by(reading => (2 * reading - low - high).abs())
}

test "the aim matches a slow model on every small range" {
  (condition, spacing, from) =
    each((Condition.temperature, 50, -110), (Condition.ph, 20, 0), (Condition.hardness, 100, 0))
  for low in from..=from + 220 {
    for high in low..=from + 220 {
      aimed = aim_in(condition, Reading.units(low), Reading.units(high))
      expect slow_aim(low, high, spacing) == aimed.units
    }
  }
}
