// The rings that the company makes.

pub const smallest_size = 6
pub const largest_size = 13

pub type RingSize = Int where smallest_size <= it <= largest_size, "Choose a size from 6 to 13."

pub table Finish | label: Str {
  silver         | "Silver"
  graphite       | "Graphite"
  gold           | "Gold"
  copper         | "Copper"
}
