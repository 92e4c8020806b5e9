import big
import system { FakeLog, FakeStdout }

test "a circular formula is refused, and the others are worked out" {
  var stdout = FakeStdout.new()
  code = with Console = edit stdout, Log = FakeLog.new() { main() }
  expect code == 0
  expect stdout.out.utf8_lossy().lines() == [
    "cups = 30, tea = 12, shipping = 5, goods = 42, total = 47",
    "refused: the edge would close a cycle: total -> tea -> goods -> total",
    "shipping = 5, tea = 12, cups = 25, goods = 37, total = 42",
  ]
}

test "a refused formula adds no cells to the sheet" {
  var sheet = Sheet { order: topo_order.new<Text>() }
  sheet.set("a", Formula { number: 1 })
  expect sheet.set("a", Formula { inputs: ["typo", "a"] }) fails _
  expect sheet.set("b", Formula { inputs: ["b"] }) fails _
  expect sheet.recalculate() == Map.of_pairs([("a", 1)])
}

test "a refused formula doesn't disturb the order" {
  var sheet = Sheet { order: topo_order.new<Text>() }
  sheet.set("a", Formula { number: 1 })
  sheet.set("b", Formula { number: 2 })
  sheet.set("c", Formula { inputs: ["a"] })
  expect sheet.set("a", Formula { inputs: ["b", "c"] }) fails _
  expect sheet.order.nodes() == ["a", "b", "c"]
}

// With few cells, generated formulas often meet.
type Cell = a | b | c | d | e
type Inputs = List<Cell> where it.size <= 3

// Says whether a cell's inputs lead back to it, or to a cell that's waiting for it.
fn is_circular(formulas: Map<Text, Formula>, cell: Text, waiting: [Text]) -> Bool {
  if waiting.has(cell) { return true }
  formula = formulas.get(cell) else return false
  formula.inputs.any(input => is_circular(formulas, input, waiting + [cell]))
}

// Works out a cell with no order, in numbers of any size. It returns none if it's out of range.
fn evaluate(formulas: Map<Text, Formula>, cell: Text) -> Int? {
  formula = formulas.get(cell) else return 0
  var total = big.Integer.from_int(formula.number)
  for input in formula.inputs { total = total.add_int(try evaluate(formulas, input)) }
  total.to_int()
}

test "a sheet shows just the cells that its accepted formulas name, each exact or out of range" (
  edits: List<(Cell, Int, Inputs)>,
) {
  var sheet = Sheet { order: topo_order.new<Text>() }, accepted = Map<Text, Formula>()
  for (cell, number, inputs) in edits {
    formula = Formula { number, inputs: inputs.map(input => "{input}") }
    var proposed = accepted
    proposed["{cell}"] = formula
    if is_circular(proposed, "{cell}", []) {
      expect sheet.set("{cell}", formula) fails _
    } else {
      sheet.set("{cell}", formula)
      accepted = proposed
    }

    named = Set.of(accepted.keys() + accepted.values().flat_map(each => each.inputs))
    values = sheet.recalculate()
    expect Set.of(values.keys()) == named
    for name, value in values { expect evaluate(accepted, name) == value }
    shown = values.keys().map(name => match evaluate(accepted, name) {
      some(total) => "{name} = {total}"
      none => "{name} = out of range"
    })

    expect printed(sheet) == shown.join(", ")
  }
}

// This runs out of time if each edit goes through the other readers.
test "40,000 formulas that read one blank cell are quick to edit, and it goes with the last" {
  var sheet = Sheet { order: topo_order.new<Text>() }
  cells = List.filled_by(40_000, n => "c{n}")
  for number in [1, 2] {
    for cell in cells { sheet.set(cell, Formula { number, inputs: ["rate"] }) }
  }

  values = sheet.recalculate()
  expect values.size == 40_001 and values["rate"] == 0 and cells.all(cell => values[cell] == 2)

  for cell in cells[1..] { sheet.set(cell, Formula { number: 3 }) }
  expect sheet.recalculate()["rate"] == 0
  sheet.set(cells[0], Formula { number: 3 })
  plain = sheet.recalculate()
  expect plain.size == 40_000 and cells.all(cell => plain[cell] == 3)
}

fn printed(sheet: Sheet) -> Text {
  var stdout = FakeStdout.new()
  with Console = edit stdout { sheet.print() }
  stdout.out.utf8_lossy().trim()
}

test "an input that's read twice counts twice, and a blank one goes with its formula" {
  var sheet = Sheet { order: topo_order.new<Text>() }
  sheet.set("a", Formula { number: 4 })
  sheet.set("b", Formula { number: 1, inputs: ["a", "a"] })
  expect printed(sheet) == "a = 4, b = 9"
  sheet.set("b", Formula { inputs: ["x", "x"] })
  expect printed(sheet) == "x = 0, a = 4, b = 0"
  sheet.set("b", Formula { number: 2 })
  expect printed(sheet) == "a = 4, b = 2"
}

test "an input that's no longer read stays if it was set, even to 0" {
  var sheet = Sheet { order: topo_order.new<Text>() }
  sheet.set("b", Formula { number: 1, inputs: ["x", "y"] })
  sheet.set("x", Formula { number: 0 })
  expect printed(sheet) == "y = 0, x = 0, b = 1"
  sheet.set("b", Formula { number: 5 })
  expect printed(sheet) == "x = 0, b = 5"
}

test "a sum that's too large only affects its own cell and its readers, until it's mended" {
  var sheet = Sheet { order: topo_order.new<Text>() }
  sheet.set("a", Formula { number: Int.max_value() })
  sheet.set("b", Formula { number: 1, inputs: ["a"] })
  sheet.set("c", Formula { number: 7 })
  sheet.set("d", Formula { inputs: ["b"] })
  expect printed(sheet) == "a = 9223372036854775807, b = out of range, c = 7, d = out of range"
  sheet.set("a", Formula { number: 5 })
  expect printed(sheet) == "a = 5, b = 6, c = 7, d = 6"
}

test "a total that fits is exact, whatever the order of its inputs" {
  var sheet = Sheet { order: topo_order.new<Text>() }
  sheet.set("a", Formula { number: Int.max_value() })
  sheet.set("b", Formula { number: 1 })
  sheet.set("c", Formula { number: -5 })
  inputs = each("abc", "acb", "bac", "bca", "cab", "cba").chars.map(name => "{name}")
  sheet.set("d", Formula { inputs })
  sheet.set("e", Formula { number: -1, inputs: ["a", "b"] })
  values = sheet.recalculate()
  expect values["d"] == 9223372036854775803 and values["e"] == 9223372036854775807
}

test "a cell that reads one that's out of range is too, even if its own total would fit" {
  var sheet = Sheet { order: topo_order.new<Text>() }
  sheet.set("a", Formula { number: Int.min_value() })
  sheet.set("b", Formula { number: -1, inputs: ["a"] })
  sheet.set("c", Formula { number: 5, inputs: ["b"] })
  expect printed(sheet) == "a = -9223372036854775808, b = out of range, c = out of range"
}

test "small numbers can add up to a cell that's out of range" {
  var sheet = Sheet { order: topo_order.new<Text>() }
  for n in 0..64 {
    sheet.set("c{n}", Formula { number: 1, inputs: List.filled_by(n, i => "c{i}") })
  }

  in_range = List.filled_by(63, n => "c{n} = {1 << n}").join(", ")
  expect printed(sheet) == "{in_range}, c63 = out of range"
}
