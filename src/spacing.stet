// Where a grid's lines fall between two opposite sides.
import ./geometry { Point, length }
import ./region { Side }
import ./walls { Walls, neighbors }

// How many times thinner the cells at each side are than the widest ones. 1 is no crowding.
pub data Crowding { bottom: F64 = 1.0, right: F64 = 1.0, top: F64 = 1.0, left: F64 = 1.0 }

pub fn Crowding.toward(self, side: Side) -> F64 {
  match side {
    :bottom => @bottom
    :right => @right
    :top => @top
    :left => @left
  }
}

// How a side is divided into cells. That's set by the two sides that meet it.
pub data Spacing { cells: Size, start: End, end: End }

// The crowding toward the side that's at one end, and its height if it's a wall.
pub data End { crowding: F64, wall_height: F64? }

pub fn Spacing.new(side: Side, cells: Size, crowding: Crowding, walls: Walls) -> Spacing {
  (start, end) = neighbors(side)
  Spacing {
    cells,
    start: End { crowding: crowding.toward(start), wall_height: walls.height(start) },
    end: End { crowding: crowding.toward(end), wall_height: walls.height(end) },
  }
}

// The same spacing, for the side run the other way.
pub fn Spacing.reversed(self) -> Spacing { Spacing { cells: @cells, start: @end, end: @start } }

// How far along a line each of its nodes goes.
pub fn Spacing.fractions_along(self, line: [Point]) -> List<F64> {
  claim result.size == @cells + 1

  if @start.wall_height is none and @end.wall_height is none {
    return fractions(@cells, @start.crowding, @end.crowding)
  }

  fractions_from_walls(@cells, length(line), @start.wall_height, @end.wall_height)
}

// A side's ends have to stay where they're spaced, and so does a node that ends a wall's first
// cell. This gives the innermost two of those nodes, so only the ones between them may move.
pub fn Spacing.innermost_fixed_nodes(self) -> (Int, Int) {
  first = if @start.wall_height is none { 0 } else { 1 }
  last = if @end.wall_height is none { @cells } else { @cells - 1 }
  (first, last)
}

// Returns `cells + 1` fractions that rise from exactly 0 to exactly 1.
//
// Going in from each end, every cell is wider than the last by one constant factor, until the two
// runs meet. The width there is `start_ratio` times the first cell's and `end_ratio` times the
// last's.
pub fn fractions(cells: Size, start_ratio: F64, end_ratio: F64) -> List<F64> {
  require cells >= 1
  claim result.size == cells + 1

  runs = Runs { cells, start: -start_ratio.ln(), end: -end_ratio.ln() }
  runs.fractions(-(runs.start + runs.end) / F64(max(cells - 1, 1)))
}

// Returns `cells + 1` fractions that rise from exactly 0 to exactly 1, along a line of some length
// whose first and last cells have the heights that are given. An end with none isn't at a wall.
//
// Going in from each wall, every cell is wider than the last by one constant factor, until the two
// runs meet. The line has to be long enough for every cell to have the greater height.
pub fn fractions_from_walls(cells: Size, length: F64, first: F64?, last: F64?) -> List<F64> {
  require cells >= 3, first is not none or last is not none
  claim result.size == cells + 1

  runs = Runs { cells, start: log_share(first, length), end: log_share(last, length) }
  runs.fractions(runs.growth_to_fill())
}

// A run from an end that has no wall is infinitely wide, so it's never the narrower one.
fn log_share(height: F64?, length: F64) -> F64 {
  if height is some(it) { it.ln() - length.ln() } else { F64.infinity() }
}

// Cells that grow in from each end of a line. Widths and the factor that they grow by are held as
// logarithms, so that no ratio can overflow.
data Runs { cells: Size, start: F64, end: F64 }

fn Runs.fractions(self, growth: F64) -> List<F64> {
  claim result.size == @cells + 1

  var sums: List<F64> = [0.0], total = 0.0
  for cell in 0..@cells {
    total += min(@start + growth * F64(cell), @end + growth * F64(@cells - 1 - cell)).exp()
    sums.push(total)
  }

  sums.map(sum => sum / total)
}

// The growth at which the widths add up to 1, which is found by halving.
fn Runs.growth_to_fill(self) -> F64 {
  // At `high`, the second cell from a wall would fill the line by itself.
  var low = 0.0, high = -min(@start, @end)
  for _ in 0..100 {
    middle = (low + high) / 2.0
    if @total(middle) < 1.0 { low = middle } else { high = middle }
  }

  high
}

// What the widths add up to.
fn Runs.total(self, growth: F64) -> F64 {
  cells = F64(@cells)
  if not @end.is_finite() { return run_total(@start, growth, cells) }
  if not @start.is_finite() { return run_total(@end, growth, cells) }

  from_start = ((cells + (@end - @start) / growth) / 2.0).round().clamp(0.0, cells)
  run_total(@start, growth, from_start) + run_total(@end, growth, cells - from_start)
}

// This is summed from the last cell back, so that it only overflows if that cell does.
fn run_total(first: F64, growth: F64, cells: F64) -> F64 {
  (first + growth * (cells - 1.0)).exp() * (-growth * cells).expm1() / (-growth).expm1()
}

pub spec fn is_usable(crowding: Crowding) -> Bool {
  every ratio in [crowding.bottom, crowding.right, crowding.top, crowding.left] {
    ratio.is_finite() and ratio >= 1.0
  }
}
