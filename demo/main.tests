import system { FakeLog, FakeStdout }

test "the channel is one mesh with no folds" {
  mesh = channel()
  expect mesh.nodes.size == 80 * 15 + 48 * 21
  expect mesh.blocks.all(block => block.grid.folded_cells() == [])
}

test "every cell is drawn" {
  var stdout = FakeStdout.new()
  code = with Console = edit stdout, Log = FakeLog.new() { main() }
  expect code == 0
  expect stdout.out.utf8_lossy().count("<polygon") == 80 * 14 + 48 * 20
}
