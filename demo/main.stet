// A small spreadsheet, in which each cell is a number plus the sum of some other cells. The order
// says how to recalculate it, and rejects circular formulas.
import topo_order { Change, TopoOrder }

data Formula { number: Int = 0, inputs: List<Text> = [] }

// Each cell's value, or none if it's out of range.
type Values = Map<Text, Int?>

// Returns none if the exact total doesn't fit an Int, or if an input is out of range.
fn Formula.value(self, values: Values) -> Int? {
  spec has_inputs = every input in @inputs { values.get(input) is some(some(_)) }
  spec exact = exact_total(@number, @inputs, values)

  claim never panics except [input_comes_later]
  claim (result is not none) == (has_inputs and Int.min_value() <= exact <= Int.max_value())
  claim if result is some(value) { value == exact }

  // No list has enough Ints to overflow an i128, so only the end result has to fit.
  var total = i128(@number)
  for at, input in @inputs {
    invariant total == exact_total(@number, @inputs[..at], values)

    total += try (values.get(input) else input_comes_later())
  }

  Int.of(total)
}

// This is only for the claims, and has no limit. They don't use it if an input has no value.
spec fn exact_total(number: Int, inputs: [Text], values: Values) -> Int {
  number + inputs.sum(input => if values.get(input) is some(some(value)) { value } else { 0 })
}

fn input_comes_later() -> never { panic("a cell's inputs are worked out before it") }

// An edge goes from each of a formula's inputs to the cell that holds it.
type Sheet { formulas: Map<Text, Formula> = Map(), order: TopoOrder<Text, Text> }

// Gives a cell a new formula. If that's circular, it fails, and the sheet stays as it was.
fn Sheet.set(edit self, cell: Text, take formula: Formula) {
  old_inputs = @formulas.get(cell)?.inputs else []
  var changes: List<Change<Text>> = [:add_node(cell)]
  for input in old_inputs { changes.push(:remove_edge(input, cell)) }
  for input in formula.inputs { changes.push(:add_edge(input, cell)) }
  @order.apply(changes)

  @forget_unused(old_inputs)
  @formulas[cell] = formula
}

// Removing an edge keeps its ends, so this removes any of these cells that's blank and unread.
fn Sheet.forget_unused(edit self, cells: [Text]) {
  for cell in cells {
    if not @formulas.has(cell) and not @order.has_successors(cell) { @order.remove_node(cell) }
  }
}

// One pass is enough, since a cell's inputs all come before it.
fn Sheet.recalculate(self) -> Values {
  var values = Values()
  for cell in @order.nodes() {
    formula = @formulas.get(cell) else Formula {}
    value = formula.value(values)
    values[cell] = value
  }

  values
}

fn Sheet.print(self) {
  cells = @recalculate().map((cell, value) => match value {
    some(number) => "{cell} = {number}"
    none => "{cell} = out of range"
  })

  Console.print(cells.join(", "))
}

fn main() {
  var sheet = Sheet { order: topo_order.new<Text>() }
  sheet.set("total", Formula { inputs: ["goods", "shipping"] })
  sheet.set("goods", Formula { inputs: ["tea", "cups"] })
  sheet.set("tea", Formula { number: 12 })
  sheet.set("cups", Formula { number: 30 })
  sheet.set("shipping", Formula { number: 5 })
  sheet.print()

  sheet.set("tea", Formula { inputs: ["total"] }) catch e { Console.print("refused: {e}") }

  sheet.set("cups", Formula { number: 20, inputs: ["shipping"] })
  sheet.print()
}
