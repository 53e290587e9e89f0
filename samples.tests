// Helpers that several modules' tests share.
import random
import ./plans { Group, Request }
import ./rules { Tank }
import ./species { Area, Centimeters, HeadCount, Name, Species, SpeciesTable, SquareCentimeters }
import ./water { Range, Reading, Water }
import ./wishes { Wish }

pub const medium = Tank { floor: 1000 }

pub fn range(min: Reading, max: Reading) -> Range { Range { min, max } }

// A species that gets along with anything. A test changes just the fields that it's about.
pub fn easygoing(take name: Name) -> Species {
  Species { name, water: Water {}, min_shoal: 1, territory: 0, adult_size: 5, largest_prey: 0 }
}

pub fn defending(name: Name, territory: Area) -> Species {
  Species { ..easygoing(name), territory }
}

pub fn group(species: Species, count: HeadCount = 1) -> Group { Group { species, count } }

pub fn ask(species: Str, count: HeadCount, owned: Int = 0) -> Request {
  Request { species, count, owned }
}

// ## Spaces
pub const zero_width_spaces = "\u{200b}\u{200c}\u{200d}\u{2060}\u{feff}"

// All of Unicode's white space but LF and CR, which a cell can't hold.
const white_spaces = " \t\u{b}\u{c}\u{85}\u{a0}\u{1680}\u{2028}\u{2029}\u{202f}\u{205f}\u{3000}"
  + "\u{2000}\u{2001}\u{2002}\u{2003}\u{2004}\u{2005}\u{2006}\u{2007}\u{2008}\u{2009}\u{200a}"

// Puts up to three spaces, of any kinds, at each end.
pub fn padded(text: Str, edit rng: random.Rng) -> Text {
  before = draw_spaces(edit rng)
  "{before}{text}{draw_spaces(edit rng)}"
}

fn draw_spaces(edit rng: random.Rng) -> Text {
  var spaces = ""
  for _ in 0..rng.below(4) {
    kinds = if rng.below(2) == 0 { zero_width_spaces.char_list() } else { white_spaces.char_list() }
    spaces.push_char(kinds[rng.below(kinds.size)])
  }

  spaces
}

// ## Wish lists
pub fn wish(species: Species, asked: HeadCount, owned: Int = 0) -> Wish {
  Wish { species, asked, owned }
}

pub fn table_of(wishes: [Wish]) -> SpeciesTable { SpeciesTable(wishes.map(wish => wish.species)) }

pub fn proposal_of(wishes: [Wish]) -> List<Request> {
  wishes.map(wish => ask(wish.species.name, wish.asked, wish.owned))
}

// The numbers are small, so that plans tie and floors fill exactly. No count or shoal is above 4.
pub fn draw_tank(edit rng: random.Rng) -> Tank {
  Tank { floor: SquareCentimeters(rng.below(14)), water: draw_water(edit rng) }
}

pub fn draw_wishes(edit rng: random.Rng) -> List<Wish> {
  List.filled_by(1 + rng.below(4), row => {
    species = Species {
      name: "Fish {row}",
      water: draw_water(edit rng),
      min_shoal: if rng.below(3) == 0 { 1 + rng.below(4) } else { 1 },
      territory: SquareCentimeters(rng.below(4)),
      adult_size: Centimeters(1 + rng.below(4)),
      largest_prey: Centimeters(if rng.below(5) == 0 { rng.below(4) } else { 0 }),
    }

    asked = 1 + rng.below(4)
    Wish { species, asked, owned: if rng.below(4) == 0 { rng.below(asked + 1) } else { 0 } }
  })
}

fn draw_water(edit rng: random.Rng) -> Water {
  Water {
    temperature: draw_range(edit rng),
    ph: draw_range(edit rng),
    hardness: draw_range(edit rng),
  }
}

fn draw_range(edit rng: random.Rng) -> Range {
  if rng.below(3) > 0 { return range(0, 4) }
  (a, b) = (rng.below(5), rng.below(5))
  range(Reading(min(a, b)), Reading(max(a, b)))
}
