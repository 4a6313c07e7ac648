// Small ranges that several modules' tests draw their inputs from.

// A position in a list of four choices.
pub type Pick = Int where 0 <= it < 4

pub type FewCells = Int where 1 <= it <= 19
pub type WallCells = Int where 3 <= it <= 14
pub type Cells = Int where 3 <= it <= 60
pub type LayerCount = Int where 4 <= it <= 12
pub type Degrees = Int where 0 <= it < 360

// A position in `extreme_sizes`.
pub type Extreme = Int where 0 <= it < 9

pub const extreme_sizes = [0.0, 1.0, -1.0, 1e60, -1e60, 1e-160, -1e-300, F64.from_bits(1), 1e16]
