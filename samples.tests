// Helpers that several modules' tests share.
import ./species { Name, Species }
import ./water { Range, Reading, Water }

pub fn range(min: Reading, max: Reading) -> Range { Range { min, max } }

// A species that gets along with anything. A test changes just the fields that it's about.
pub fn easygoing(take name: Name) -> Species {
  Species { name, water: Water {}, min_shoal: 1, territory: 0, adult_size: 5, largest_prey: 0 }
}
