fn widths(cells: Size, start_ratio: F64, end_ratio: F64) -> List<F64> {
  lines = fractions(cells, start_ratio, end_ratio)
  List.filled_by(cells, i => lines[i + 1] - lines[i])
}

fn is_in_proportion(found: [F64], parts: [F64]) -> Bool {
  var total = 0.0
  for part in parts { total += part }
  found.size == parts.size
    and List.filled_by(parts.size, i => found[i] - parts[i] / total).all(gap => gap.abs() < 1e-15)
}

expect fractions(4, 1.0, 1.0) == [0.0, 0.25, 0.5, 0.75, 1.0]
expect fractions(1, 50.0, 3.0) == [0.0, 1.0]

test "cells grow by a constant factor away from a crowded end" {
  expect is_in_proportion(widths(4, 8.0, 1.0), [1.0, 2.0, 4.0, 8.0])
  expect is_in_proportion(widths(4, 1.0, 8.0), [8.0, 4.0, 2.0, 1.0])
}

test "each of two crowded ends gets its own ratio" {
  expect is_in_proportion(widths(6, 8.0, 4.0), [1.0, 2.0, 4.0, 8.0, 4.0, 2.0])
}

test "lines never cross or leave the region, however hard they're crowded" {
  ratios = [1.0, 1.5, 1e6, F64.max_value()]
  lines = fractions(each(1, 2, 3, 100), ratios[each(0..4)], ratios[each(0..4)])
  expect lines.first() == 0.0 and lines.last() == 1.0
  for i in 1..lines.size { expect lines[i - 1] <= lines[i] }
}

// The blend requires this, and the proof that its nodes are finite starts from there.
test "any crowding that's accepted gives fractions that rise from 0 to 1" (
  cells: u8,
  start_bits: u64,
  end_bits: u64,
) {
  (least, most) = (1.0.bits(), F64.max_value().bits())
  ratios = [start_bits, end_bits].map(bits => F64.from_bits(least + bits % (most - least + 1)))
  lines = fractions(Int(cells) + 1, ratios[0], ratios[1])
  expect lines.first() == 0.0 and lines.last() == 1.0
  for i in 1..lines.size { expect lines[i - 1] <= lines[i] }
}

fn wall_widths(cells: Size, length: F64, first: F64?, last: F64?) -> List<F64> {
  lines = fractions_from_walls(cells, length, first, last)
  List.filled_by(cells, i => lines[i + 1] - lines[i])
}

test "cells grow from each wall by the one factor that fills the line" {
  expect is_in_proportion(wall_widths(4, 15.0, 1.0, none), [1.0, 2.0, 4.0, 8.0])
  expect is_in_proportion(wall_widths(4, 40.0, none, 1.0), [27.0, 9.0, 3.0, 1.0])
  expect is_in_proportion(wall_widths(5, 13.0, 1.0, 2.0), [1.0, 2.0, 4.0, 4.0, 2.0])
  expect is_in_proportion(wall_widths(4, 15.0, 3.75, each(none, 3.75)), [1.0, 1.0, 1.0, 1.0])
}

test "each wall gets its height, and the two runs grow by one factor until they meet" (
  extra_cells: u8,
  thinness: (u8, u8),
  has_two_walls: Bool,
) {
  cells = Int(extra_cells) + 3
  (first, last) = (0.95.powi(thinness.0) / F64(cells), 0.95.powi(thinness.1) / F64(cells))
  found = wall_widths(cells, 1.0, first, if has_two_walls { last } else { none })
  expect (found[0] / first - 1.0).abs() < 1e-6
  expect not has_two_walls or (found[cells - 1] / last - 1.0).abs() < 1e-6

  factor = max(found[1] / found[0], if has_two_walls { found[cells - 2] / last } else { 0.0 })
  for i, width in found {
    from_last = if has_two_walls { last * factor.powi(cells - 1 - i) } else { F64.infinity() }
    expect (width / min(first * factor.powi(i), from_last) - 1.0).abs() < 1e-4
  }
}

// The blend requires this too.
test "any heights that a line has room for give fractions that rise from 0 to 1" (
  extra_cells: u8,
  length_bits: u64,
  height_bits: (u64, u64),
) {
  cells = Int(extra_cells) + 3
  length = F64.from_bits(1000 + length_bits % 1e70.bits())
  most = (length / F64(cells)).bits()
  first = F64.from_bits(most - height_bits.0 % most)
  last = each(none, F64.from_bits(most - height_bits.1 % most), F64.from_bits(1))
  lines = fractions_from_walls(cells, length, first, last)
  expect lines.first() == 0.0 and lines.last() == 1.0
  for i in 1..lines.size { expect lines[i - 1] <= lines[i] }
}
