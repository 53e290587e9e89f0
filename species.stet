// What the user's table says about each species.

pub module

import unicode
import ./spaces { trim_spaces }
import ./water { Water }

pub type Name = Text where not it.is_blank(), "can't be blank"
pub type HeadCount = Int where it >= 1

pub type Centimeters = Decimal(2)
pub type SquareCentimeters = Decimal(2)

pub type Length = Centimeters where it >= 0, "can't be negative"
pub type BodyLength = Centimeters where it > 0, "must be more than 0"
pub type Area = SquareCentimeters where it >= 0, "can't be negative"

pub data Species {
  name: Name,
  water: Water,
  min_shoal: HeadCount,
  territory: Area,  // for each fish
  adult_size: BodyLength,
  largest_prey: Length,  // 0 if it eats no fish
}

// The species in the order that they were added, by their names' keys.
pub type SpeciesTable { pub readonly by_key: Map<Text, Species> = Map() }
  claim every key, species in @by_key { key == key_of(species.name) }

pub data DuplicateSpecies { name: Text }

// Two names mean the same species if they differ only in case or in the spaces around them.
// The claims take this function on trust, so only its tests would notice a change.
pub fn key_of(name: Str) -> Text { unicode.name_key(trim_spaces(name)) }

pub fn SpeciesTable.empty() -> SpeciesTable {
  claim result.by_key.is_empty()

  SpeciesTable {}
}

pub fn SpeciesTable.new(rows: [Species]) -> SpeciesTable fails DuplicateSpecies {
  claim succeeds == rows.all_distinct(species => key_of(species.name))
  claim if succeeds { result.by_key.values() == rows }

  var known = SpeciesTable.empty()
  for at, species in rows {
    invariant known.by_key.values() == rows[..at]

    known.add(species)
  }

  known
}

// A second row for a name is refused, since keeping either one would be a guess.
pub fn SpeciesTable.add(edit self, take species: Species) fails DuplicateSpecies {
  claim fails == (old @by_key).has(key_of(species.name))
  claim if fails {
    identical(self, old self)
  } else {
    @by_key.values() == (old @by_key).values() + [species]
  }

  key = key_of(species.name)
  if @by_key.has(key) { fail DuplicateSpecies { name: species.name } }
  @by_key[key] = species
}
