// The terms and lemmas that the proofs about a join use along the way.
part of mesh

// A node that nothing ties is a closed group by itself.
proof fn untied_nodes_are_left(mesh: Mesh, blocks: [Block], seams: [Seam]) {
  require merges_only_tied_nodes(mesh, blocks, seams), keeps_earliest_nodes(mesh, blocks)
  require mesh.blocks.size == blocks.size
  require every i, block in mesh.blocks { is_made_from(block, blocks[i], mesh.nodes) }
  claim leaves_other_nodes(mesh, blocks, seams)

  prove every at: Place {
    if is_untied(at, blocks, seams) { is_left_alone(at, mesh, blocks) }
  } by {
    prove is_closed(Group { places: [at] }, blocks, seams)
  }
}

// If tied nodes are at one point, then all the nodes at any point are a closed group.
proof fn no_gaps_move_nothing(mesh: Mesh, blocks: [Block], seams: [Seam]) {
  require merges_only_tied_nodes(mesh, blocks, seams), keeps_earliest_nodes(mesh, blocks)
  require mesh.blocks.size == blocks.size, has_no_gaps(blocks, seams)
  require every i, block in mesh.blocks { is_made_from(block, blocks[i], mesh.nodes) }
  claim moves_nothing(mesh, blocks)

  prove every i, block in blocks {
    every row, line in block.grid.nodes {
      every column, node in line { mesh.blocks[i].grid.nodes[row][column] == node }
    }
  } by {
    at = Place { block: i, row, column }
    group = Group { places: places_at(blocks, node) }
    prove is_place(blocks, at) and group.places.has(at)
    prove is_closed(group, blocks, seams)
    prove mesh.nodes[mesh.id_for(at)] == node
  }
}

spec fn places_at(blocks: [Block], node: Point) -> [Place] {
  opaque

  claim every at: Place {
    result.has(at) == (is_place(blocks, at) and node_at(blocks, at) == node)
  }

  places_in_blocks(blocks, blocks.size).filter(at => node_at(blocks, at) == node)
}

spec fn places_in_blocks(blocks: [Block], count: Int) -> [Place] {
  require 0 <= count <= blocks.size
  claim every at: Place {
    result.has(at) == (is_place(blocks, at) and at.block < count)
  }

  if count == 0 { return [] }
  grid = blocks[count - 1].grid
  places_in_blocks(blocks, count - 1) + places_in_rows(count - 1, grid.rows + 1, grid.columns + 1)
}

spec fn places_in_rows(block: Int, rows: Int, width: Int) -> [Place] {
  claim every at: Place {
    result.has(at) == (at.block == block and 0 <= at.row < rows and 0 <= at.column < width)
  }

  if rows <= 0 { return [] }
  places_in_rows(block, rows - 1, width) + places_in_row(block, rows - 1, width)
}

spec fn places_in_row(block: Int, row: Int, width: Int) -> [Place] {
  claim every at: Place {
    result.has(at) == (at.block == block and at.row == row and 0 <= at.column < width)
  }

  if width <= 0 { return [] }
  places_in_row(block, row, width - 1) + [Place { block, row, column: width - 1 }]
}

spec fn is_sound(link: Link, blocks: [Block]) -> Bool {
  link.a < blocks.size
    and link.b < blocks.size
    and link.is_reversed
      == run_opposite_ways(blocks[link.a].grid, link.a_side, blocks[link.b].grid, link.b_side)
    and blocks[link.a].grid.cells_along(link.a_side) == blocks[link.b].grid.cells_along(link.b_side)
}

spec fn keeps_links(group: Group, blocks: [Block], links: [Link]) -> Bool {
  keeps_points(group, blocks) and every link in links {
    link.a < blocks.size
      and link.b < blocks.size
      and keeps_seam(group, blocks, link.a, link.a_side, link.b, link.b_side)
  }
}

spec fn is_numbering(all: Numbering, blocks: [Block]) -> Bool {
  all.numbers.size == blocks.size
    and is_one_to_one(all, blocks)
    and every i, table in all.numbers { has_shape_of(table, blocks[i].grid) }
}

// Each number so far has its own place, and earlier blocks have lower numbers.
spec fn is_one_to_one(all: Numbering, blocks: [Block]) -> Bool {
  all.places.size == all.points.size
    and (every number, at in all.places {
      is_place(blocks, at)
        and at.block < all.numbers.size
        and at.row < all.numbers[at.block].size
        and at.column < all.numbers[at.block][at.row].size
        and all.numbers[at.block][at.row][at.column] == number
        and identical(all.points[number], node_at(blocks, at))
    })
    and (every block, table in all.numbers {
      every row, line in table {
        every column, number in line {
          number < all.places.size and all.places[number] == Place { block, row, column }
        }
      }
    })
    and every j in 0..all.places.size {
      every i in 0..j { all.places[i].block <= all.places[j].block }
    }
}

spec fn number_for(numbers: [Numbers], at: Place) -> Int {
  table = numbers.get(at.block) else return 0
  line = table.get(at.row) else return 0
  line.get(at.column) else 0
}

spec fn is_paired(sets: UnionFind, link: Link, blocks: [Block], numbers: [Numbers]) -> Bool {
  cells = blocks[link.a].grid.cells_along(link.a_side)
  cells == blocks[link.b].grid.cells_along(link.b_side) and every k in 0..=cells {
    are_together(
      sets,
      number_at(numbers[link.a], blocks[link.a].grid, link.a_side, k),
      number_at(
        numbers[link.b],
        blocks[link.b].grid,
        link.b_side,
        if link.is_reversed { cells - k } else { k },
      ),
    )
  }
}

spec fn are_together(sets: UnionFind, a: Int, b: Int) -> Bool {
  sets.smallest_in_set(a) == sets.smallest_in_set(b)
}

spec fn stay_together(before: UnionFind, after: UnionFind) -> Bool {
  every a: Size {
    every b: Size {
      if are_together(before, a, b) { are_together(after, a, b) }
    }
  }
}

spec fn keeps_pairs(group: Group, ours: [Size], theirs: [Size], places: [Place]) -> Bool {
  ours.size == theirs.size and every i, number in ours {
    is_in(group, places, number) == is_in(group, places, theirs[i])
  }
}

// No set has a number that's in the group and one that isn't.
spec fn stays_apart(group: Group, sets: UnionFind, places: [Place]) -> Bool {
  every number in 0..places.size {
    is_in(group, places, number) == is_in(group, places, sets.smallest_in_set(number))
  }
}

spec fn is_in(group: Group, places: [Place], number: Int) -> Bool {
  0 <= number < places.size and group.places.has(places[number])
}
