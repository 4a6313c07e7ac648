// Finds a point inside a polygon, even if most of that is a wake with no width.
//
// The polygon is cut into level bands at its own points. Halving those by area leads to one that
// holds some of its body, and no corner lies inside a band.
import math { ExactSum }
import ./geometry { Point, point }

// No drawing favors this fraction, whereas a cut may well run through the middle of a ring.
const off_center = 0.381966

// An edge that isn't level. It's held from its lower end, so that it measures the same to the bit
// when a wake comes back along it.
data Slope { low: Point, high: Point, is_rising: Bool }

// There's none if the polygon has no inside. If it's all slivers, the point is in one or close by.
pub fn point_inside(polygon: [Point]) -> Point? {
  var levels = polygon.map(at => at.y).sorted_by(y => y)
  levels.dedup()
  if levels.size < 2 { return none }

  var slopes = slopes_of(polygon), low = 0, high = levels.size - 1
  while high - low > 1 {
    decreases high - low

    middle = (low + high) / 2
    unit = levels[high] - levels[low]
    below = area_between(slopes, levels[low], levels[middle], unit)
    above = area_between(slopes, levels[middle], levels[high], unit)
    if below.abs() >= above.abs() { high = middle } else { low = middle }
    slopes.retain(slope => slope.low.y < levels[high] and levels[low] < slope.high.y)
  }

  y = levels[low] + (levels[high] - levels[low]) * off_center
  point(try in_widest_stretch(slopes, y), y)
}

fn slopes_of(polygon: [Point]) -> List<Slope> {
  var slopes = List<Slope>()
  for i, to in polygon {
    from = polygon[if i == 0 { polygon.size - 1 } else { i - 1 }]
    if from.y < to.y { slopes.push(Slope { low: from, high: to, is_rising: true }) }
    if to.y < from.y { slopes.push(Slope { low: to, high: from, is_rising: false }) }
  }

  slopes
}

fn Slope.x_at(self, y: F64) -> F64 {
  @low.x + (@high.x - @low.x) * ((y - @low.y) / (@high.y - @low.y))
}

// The signed area between two levels. Heights are measured in `unit`, so that it can't underflow,
// and the sum is exact, so that the rounding of a long wake doesn't outweigh a tiny body.
fn area_between(slopes: [Slope], bottom: F64, top: F64, unit: F64) -> F64 {
  var area = ExactSum.new()
  for slope in slopes {
    (from, to) = (max(slope.low.y, bottom), min(slope.high.y, top))
    if from >= to { continue }
    to_left = (slope.x_at(from) + slope.x_at(to)) / 2.0 * ((to - from) / unit)
    area.add(if slope.is_rising { to_left } else { -to_left })
  }

  area.value()
}

// An x in the widest stretch of a level that the slopes go around. They all have to cross it.
fn in_widest_stretch(slopes: [Slope], y: F64) -> F64? {
  crossings = slopes.map(slope => (slope.x_at(y), slope.is_rising)).sorted_by(it => it.0)
  var found: F64? = none, widest = 0.0, times_around = 0
  for i in 1..crossings.size {
    (from, is_rising) = crossings[i - 1]
    width = crossings[i].0 - from
    times_around += if is_rising { 1 } else { -1 }
    if times_around != 0 and width > widest {
      found = from + width * off_center
      widest = width
    }
  }

  found
}
