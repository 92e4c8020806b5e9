import ./samples { dag_of }

const everywhere = Stretch { low: Int.min_value(), high: Int.max_value() }

test "a search follows the edges that the draft would leave" {
  dag = dag_of(5, [(0, 1), (0, 2), (0, 3), (3, 4)])
  var draft = Draft.new()
  draft.drop_vertex(1)
  expect draft.remove_edge(dag, 0, 2) and draft.add_edge(dag, 4, draft.add_vertex(dag, :first))
  var layout = Layout.new(dag, draft)
  expect layout.search([0], :downstream, everywhere).keys() == [0, 3, 4, 5]
  expect layout.search([5, 2], :upstream, everywhere).keys() == [5, 2, 4, 3, 0]
}

test "a search stays within its stretch, and stops at its goal" {
  dag = dag_of(5, [(0, 1), (1, 2), (2, 3), (3, 4)])
  draft = Draft.new()
  var layout = Layout.new(dag, draft)
  expect layout.search([2], :downstream, layout.span((3, 1))).keys() == [2, 3]
  expect layout.search([2], :upstream, layout.span((3, 1))).keys() == [2, 1]
  expect layout.search([0], :downstream, everywhere, 2).keys() == [0, 1, 2]
}

test "a path is as short as can be, even by way of a backward edge" {
  dag = dag_of(5, [(0, 1), (1, 2), (2, 3), (0, 4)])
  var draft = Draft.new()
  expect draft.add_edge(dag, 4, 3)
  var layout = Layout.new(dag, draft)
  expect layout.path(0, 3, everywhere) == [0, 4, 3]
  expect layout.path(2, 2, everywhere) == [2] and layout.path(3, 0, everywhere) is none
}

test "vertices trade ranks, and those among them stay" {
  dag = dag_of(5, [])
  draft = Draft.new()
  var layout = Layout.new(dag, draft)
  layout.propose([3, 1])
  layout.propose([4, 3])
  expect layout.in_order([0, 1, 2, 3, 4]) == [0, 4, 2, 1, 3] and layout.movers() == [4, 1, 3]
}

test "a search that would pass its limit leaves a vertex's edges unread" {
  dag = dag_of(5, [(0, 1), (1, 2), (1, 3), (1, 4)])
  draft = Draft.new()
  var layout = Layout.new(dag, draft)
  expect layout.search([0], :downstream, everywhere, limit: 5).keys() == [0, 1] and layout.work == 6
}
