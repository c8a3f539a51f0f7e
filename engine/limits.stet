// The most that there can be of each thing that a run counts.

// Of any one species. A count is a Size.
pub const most_molecules: Size = Size.largest()

// A species is a position in a list, which is a Size too.
pub const most_species: Size = Size.largest()

// A tally counts its flips in a Size.
pub const most_flips: Size = Size.largest()

// Events and doses together. Each of them may be a flip.
pub const most_steps: Size = most_flips

// The code and its claims share these, so this holds them to the number that README.md gives.
claim most_molecules == 1 << 56 and most_steps == 1 << 56
