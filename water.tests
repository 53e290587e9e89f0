import ./samples { range }

test "ranges that only touch still share one reading" {
  expect range(6, 6.8).overlap(range(6.8, 8)) == range(6.8, 6.8)
  expect range(6, 6.79).overlap(range(6.8, 8)) is none
}

test "water has to agree on every condition" {
  soft = Water { temperature: range(22, 26), hardness: range(1, 8) }
  hard = Water { temperature: range(24, 28), hardness: range(10, 20) }
  expect soft.clash(hard) == :hardness
  expect soft.overlap(hard) is none
  expect soft.overlap(Water { temperature: range(24, 28) })
    == Water { temperature: range(24, 26), hardness: range(1, 8) }
}

test "water with no limits agrees with any other" (water: Water) {
  expect Water {}.overlap(water) == water
}
