// Where a grid's lines fall between two opposite sides.
import ./region { Side }

// How many times thinner the cells at each side are than the widest ones. 1 is no crowding.
pub data Crowding { bottom: F64 = 1.0, right: F64 = 1.0, top: F64 = 1.0, left: F64 = 1.0 }

pub fn Crowding.toward(self, side: Side) -> F64 {
  match side {
    :bottom => @bottom
    :right => @right
    :top => @top
    :left => @left
  }
}

// Returns `cells + 1` fractions that rise from exactly 0 to exactly 1.
//
// Going in from each end, every cell is wider than the last by one constant factor, until the two
// runs meet. The width there is `start_ratio` times the first cell's and `end_ratio` times the
// last's.
pub fn fractions(cells: Size, start_ratio: F64, end_ratio: F64) -> List<F64> {
  require cells >= 1
  claim result.size == cells + 1

  // Widths are worked out as logarithms, so that no ratio can overflow.
  start = -start_ratio.ln()
  end = -end_ratio.ln()
  growth = -(start + end) / F64(max(cells - 1, 1))
  var sums: List<F64> = [0.0], total = 0.0
  for cell in 0..cells {
    total += min(start + growth * F64(cell), end + growth * F64(cells - 1 - cell)).exp()
    sums.push(total)
  }

  sums.map(sum => sum / total)
}

pub spec fn is_usable(crowding: Crowding) -> Bool {
  every ratio in [crowding.bottom, crowding.right, crowding.top, crowding.left] {
    ratio.is_finite() and ratio >= 1.0
  }
}
