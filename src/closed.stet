// A side can be closed in three senses. They answer different questions, at very different scales,
// so none can stand in for another.
import ./geometry { Point, distance, length }
import ./region { Region, Side, default_tolerance, reverses }

// Is there a choice to make? There is if the side runs both ways among those that meet, and isn't
// just a point. That goes by the caller's tolerance, so it takes in a short, straight side too.
pub fn meets_either_way(region: Region, side: Side, meeting: [Int]) -> Bool {
  meeting.any(way => reverses(way, side) != reverses(meeting[0], side))
    and length(region.side(side)) > 0.0
}

// Should that choice ignore its ends? It should if they differ only by rounding. A short side's
// ends, or those of a ring with a slit, do show which way fits.
pub fn is_ring(line: [Point]) -> Bool { opening(line) <= default_tolerance * length(line) }

// Might it go around a body? A side may do that and still be wide open, as a bulb's is at its neck.
pub fn loops_back(line: [Point]) -> Bool { opening(line) < length(line) / 2.0 }

fn opening(line: [Point]) -> F64 { distance(line[0], line[line.size - 1]) }
