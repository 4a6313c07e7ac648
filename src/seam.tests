import ./refusals { message }
import ./shapes { mirrored, rectangle }
import ./spacing { Crowding }

fn square(name: Str, x: F64, rows: Int = 3, crowding: Crowding = Crowding {}) -> Block {
  Block { name, grid: Grid.fill(rectangle(x, 0, 1, 1), 2, rows, crowding) }
}

fn verdict(blocks: [Block], seams: [Seam]) -> Text { message(() => link(blocks, seams, 1e-6)) }

const middle = Seam("west", :right, "east", :left)

test "matching sides are linked, whichever way their blocks wind" {
  expect link([square("east", 1), square("west", 0)], [middle], 0.0)
    == [Link { a: 1, a_side: :right, b: 0, b_side: :left, is_reversed: false }]

  east = Block { name: "east", grid: Grid.fill(mirrored(rectangle(1, 0, 1, 1)), 2, 3) }
  expect verdict([square("west", 0), east], [Seam("west", :right, "east", :right)]) == "accepted"
}

test "sides with conflicting counts are refused by name" {
  expect verdict([square("west", 0), square("east", 1, rows: 4)], [middle])
    == "the right side of west has 3 cells, but the left side of east has 4"
  expect verdict([square("west", 0)], [Seam("west", :top, "west", :left)])
    == "the top side of west has 2 cells, but the left side of west has 3"
}

test "sides whose nodes are apart are refused by name" {
  expect verdict([square("west", 0), square("east", 1.0000009)], [middle]) == "accepted"
  expect verdict([square("west", 0), square("east", 1.0000011)], [middle]) != "accepted"

  crowded = square("east", 1, 2, Crowding { bottom: 3.0 })
  expect verdict([square("west", 0, 2), crowded], [middle])
    == "the right side of west and the left side of east have nodes 0.25 apart, so their curves, crowding, wall heights or corner angles differ"
}

test "a block that lies over its neighbor is refused" {
  expect verdict([square("west", 0), square("twin", 0)], [Seam("west", :right, "twin", :right)])
    == "the right side of west and the right side of twin match, but their blocks lie over each other"
}

test "a name has to mean one block, and a side has one neighbor" {
  blocks = [square("west", 0), square("east", 1), square("twin", 1)]
  expect verdict([blocks[0], blocks[0]], []) == "two blocks are named west"
  expect verdict(blocks[..1], [middle]) == "no block is named east"
  expect verdict(blocks[1..], [middle]) == "no block is named west"
  expect verdict(blocks, [middle, Seam("twin", :left, "west", :right)])
    == "the right side of west is joined twice"
}
