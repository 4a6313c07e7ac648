fn widths(cells: Size, start_ratio: F64, end_ratio: F64) -> List<F64> {
  lines = fractions(cells, start_ratio, end_ratio)
  List.filled_by(cells, i => lines[i + 1] - lines[i])
}

fn is_in_proportion(found: [F64], parts: [F64]) -> Bool {
  var total = 0.0
  for part in parts { total += part }
  found.size == parts.size
    and List.filled_by(parts.size, i => found[i] - parts[i] / total).all(gap => gap.abs() < 1e-15)
}

expect fractions(4, 1.0, 1.0) == [0.0, 0.25, 0.5, 0.75, 1.0]
expect fractions(1, 50.0, 3.0) == [0.0, 1.0]

test "cells grow by a constant factor away from a crowded end" {
  expect is_in_proportion(widths(4, 8.0, 1.0), [1.0, 2.0, 4.0, 8.0])
  expect is_in_proportion(widths(4, 1.0, 8.0), [8.0, 4.0, 2.0, 1.0])
}

test "each of two crowded ends gets its own ratio" {
  expect is_in_proportion(widths(6, 8.0, 4.0), [1.0, 2.0, 4.0, 8.0, 4.0, 2.0])
}

test "lines never cross or leave the region, however hard they're crowded" {
  ratios = [1.0, 1.5, 1e6, F64.max_value()]
  lines = fractions(each(1, 2, 3, 100), ratios[each(0..4)], ratios[each(0..4)])
  expect lines.first() == 0.0 and lines.last() == 1.0
  for i in 1..lines.size { expect lines[i - 1] <= lines[i] }
}

// The blend requires this, and the proof that its nodes are finite starts from there.
test "any crowding that's accepted gives fractions that rise from 0 to 1" (
  cells: u8,
  start_bits: u64,
  end_bits: u64,
) {
  (least, most) = (1.0.bits(), F64.max_value().bits())
  ratios = [start_bits, end_bits].map(bits => F64.from_bits(least + bits % (most - least + 1)))
  lines = fractions(Int(cells) + 1, ratios[0], ratios[1])
  expect lines.first() == 0.0 and lines.last() == 1.0
  for i in 1..lines.size { expect lines[i - 1] <= lines[i] }
}
