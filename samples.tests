// Helpers that several modules' tests share.
import random
import ./nearest { Wish }
import ./rules { Tank }
import ./species { Centimeters, Name, Species, SquareCentimeters }
import ./water { Range, Reading, Water }

pub fn range(min: Reading, max: Reading) -> Range { Range { min, max } }

// A species that gets along with anything. A test changes just the fields that it's about.
pub fn easygoing(take name: Name) -> Species {
  Species { name, water: Water {}, min_shoal: 1, territory: 0, adult_size: 5, largest_prey: 0 }
}

// ## Wish lists that need advice
// The numbers are small, so that plans tie and floors fill exactly. No count or shoal is above 4.
pub fn draw_tank(edit rng: random.Rng) -> Tank {
  Tank { floor: SquareCentimeters(rng.below(14)), water: draw_water(edit rng) }
}

pub fn draw_wishes(edit rng: random.Rng) -> List<Wish> {
  List.filled_by(1 + rng.below(4), row => {
    species = Species {
      name: "Fish {row}",
      water: draw_water(edit rng),
      min_shoal: if rng.below(3) == 0 { 1 + rng.below(4) } else { 1 },
      territory: SquareCentimeters(rng.below(4)),
      adult_size: Centimeters(1 + rng.below(4)),
      largest_prey: Centimeters(if rng.below(5) == 0 { rng.below(4) } else { 0 }),
    }

    asked = 1 + rng.below(4)
    Wish { species, asked, owned: if rng.below(4) == 0 { rng.below(asked + 1) } else { 0 } }
  })
}

fn draw_water(edit rng: random.Rng) -> Water {
  Water {
    temperature: draw_range(edit rng),
    ph: draw_range(edit rng),
    hardness: draw_range(edit rng),
  }
}

fn draw_range(edit rng: random.Rng) -> Range {
  if rng.below(3) > 0 { return range(0, 4) }
  (a, b) = (rng.below(5), rng.below(5))
  range(Reading(min(a, b)), Reading(max(a, b)))
}
