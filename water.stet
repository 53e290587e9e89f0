// Water conditions, as the ranges that a fish tolerates or a tank can be kept at.

pub module

// Exact, so that two ranges that meet at pH 6.8 really do meet.
pub type Reading = Decimal(2)

// Both ends are included.
pub data Range { min: Reading, max: Reading } where min <= max, "the minimum is above the maximum"

pub type PhRange = Range where 0 <= it.min and it.max <= 14, "must be from 0 to 14"
pub type HardnessRange = Range where 0 <= it.min, "can't be negative"

pub type Condition = temperature | ph | hardness

const lowest = Reading.units(Int.min_value())
const highest = Reading.units(Int.max_value())

// Temperature is in °C and hardness in dGH. A condition that's left out has no limit.
pub data Water {
  temperature: Range = Range { min: lowest, max: highest },
  ph: PhRange = Range { min: 0, max: 14 },
  hardness: HardnessRange = Range { min: 0, max: highest },
}

pub fn Water.range(self, condition: Condition) -> Range {
  match condition {
    :temperature => @temperature
    :ph => @ph
    :hardness => @hardness
  }
}

pub spec fn Range.has(self, reading: Reading) -> Bool { @min <= reading <= @max }

// Returns the readings that are in both ranges, or none if there aren't any.
pub fn Range.overlap(self, other: Range) -> Range? {
  claim every reading: Reading {
    (result is some(both) and both.has(reading)) == (@has(reading) and other.has(reading))
  }

  low = max(@min, other.min)
  high = min(@max, other.max)
  if low <= high { Range { min: low, max: high } } else { none }
}

// Returns the first condition on which the two can't agree, or none if some water suits both.
pub fn Water.clash(self, other: Water) -> Condition? {
  Condition.all.first_where(condition => @range(condition).overlap(other.range(condition)) is none)
}

// Returns the water that suits both, or none if they clash.
pub fn Water.overlap(self, other: Water) -> Water? {
  claim (result is none) == (@clash(other) is not none)

  Water {
    temperature: try @temperature.overlap(other.temperature),
    ph: try @ph.overlap(other.ph),
    hardness: try @hardness.overlap(other.hardness),
  }
}

// What a heater's dial or a test kit can show, counted from zero.
table step(condition: Condition) -> Reading {
  :temperature => 0.5
  :ph          => 0.2
  :hardness    => 1
}

// The claims state the steps apart from the code's table, in hundredths.
spec fn is_step(condition: Condition, reading: Reading) -> Bool {
  match condition {
    :temperature => reading.units % 50 == 0
    :ph => reading.units % 20 == 0
    :hardness => reading.units % 100 == 0
  }
}

// `chosen` is nearer to the middle than `other`, or as near and no higher.
spec fn Range.prefers(self, chosen: Reading, other: Reading) -> Bool {
  @off_middle(chosen) < @off_middle(other)
    or @off_middle(chosen) == @off_middle(other) and chosen <= other
}

// In halves of a hundredth.
spec fn Range.off_middle(self, reading: Reading) -> Int {
  (2 * reading.units - @min.units - @max.units).abs()
}

// Returns the middle of the range, to the nearest step. A narrow range may hold no step, and water
// outside it would harm a fish, so its middle is given to the nearest hundredth.
internal fn Water.aim(self, condition: Condition) -> Reading {
  claim never panics
  claim @range(condition).has(result)

  // If the range holds a step, the result is one, and no step anywhere is nearer to the middle.
  claim every inside: Reading {
    if is_step(condition, inside) and @range(condition).has(inside) {
      is_step(condition, result) and every other: Reading {
        if is_step(condition, other) { @range(condition).prefers(result, other) }
      }
    }
  }

  // A result that isn't a step is the nearest reading of all.
  claim is_step(condition, result)
    or every other: Reading { @range(condition).prefers(result, other) }

  range = @range(condition)
  rounded = range.middle(step(condition).units)
  is_inside = range.min.units <= rounded <= range.max.units
  Reading.units(Int(if is_inside { rounded } else { range.middle(1) }))
}

// Rounds the middle to the nearest multiple of `hundredths`, or to the lower of two. The result is
// in hundredths too, and may be more than a Reading holds.
fn Range.middle(self, hundredths: Int) -> i128 {
  require hundredths > 0

  twice_the_middle = i128(@min.units) + @max.units
  (twice_the_middle + hundredths - 1).floor_div(2 * i128(hundredths)) * hundredths
}
