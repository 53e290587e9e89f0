// A proposal as advice sees it. Both the search and its specification start from this.
import ./conflicts { can_eat }
import ./species { HeadCount, Species }

// All that a proposal says about one species.
pub data Wish { species: Species, asked: HeadCount, owned: Int } where 0 <= owned <= asked

// The fewest fish that the species can be kept with.
pub fn Wish.fewest(self) -> HeadCount { max(@species.min_shoal, @owned) }

// The count that it would get if the floor had no limit.
pub fn Wish.ideal(self) -> HeadCount {
  if can_eat(@species, @species) { 1 } else { max(@asked, @fewest()) }
}
