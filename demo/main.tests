import system { FakeLog, FakeStdout }

test "a circular formula is refused, and the others are worked out" {
  var stdout = FakeStdout.new()
  code = with Console = edit stdout, Log = FakeLog.new() { main() }
  expect code == 0
  expect stdout.out.utf8_lossy().lines() == [
    "cups = 30, tea = 12, shipping = 5, goods = 42, total = 47",
    "refused: the edge would close a cycle: total -> tea -> goods -> total",
    "shipping = 5, tea = 12, cups = 25, goods = 37, total = 42",
  ]
}

test "a refused formula adds no cells to the sheet" {
  var sheet = Sheet { order: topo_order.new<Text>() }
  sheet.set("a", Formula { number: 1 })
  expect sheet.set("a", Formula { inputs: ["typo", "a"] }) fails _
  expect sheet.set("b", Formula { inputs: ["b"] }) fails _
  expect sheet.recalculate() == Map.of_pairs([("a", 1)])
}
