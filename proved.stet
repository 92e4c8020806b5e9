// This file is only here for its proofs, and the package's users can't import it. Its functions say
// what a caller would see, so they also check that the package's own claims say enough.
import ./topo_order { Change, TopoOrder }

// Only the id counts for lookup, so different values can be the same node.
pub data Task { id: Int, title: Text }
pub type Plan = TopoOrder<Task, Int>

fn id_of(task: Task) -> Int { task.id }

pub fn new_plan() -> Plan {
  claim every a: Task, b: Task { result.is_same(a, b) == (a.id == b.id) }

  topo_order.keyed_by(id_of)
}

// Nothing is listed before something that it depends on.
pub fn list(plan: Plan) -> List<Task> {
  claim result.size == plan.size()
  claim every j in 0..result.size {
    every i in 0..=j { not plan.has_edge(result[j], result[i]) }
  }

  plan.nodes()
}

// Nothing that depends on a task can be made its prerequisite, even by way of another.
pub fn close_triangle(edit plan: Plan, a: Task, b: Task, c: Task) {
  claim fails

  plan.add_edge(a, b)
  plan.add_edge(b, c)
  prove plan.is_path([a, b, c], a, c)
  plan.add_edge(c, a)
}

// A task can always be made to wait for one that has no prerequisites.
pub fn wait_for_free_task(edit plan: Plan, free: Task, task: Task) {
  claim if not (old plan).is_same(free, task)
      and every a: Task { not (old plan).has_edge(a, free) } {
    succeeds and plan.precedes(free, task)
  }

  plan.add_edge(free, task) catch cycle {
    spec way_back = cycle.nodes[1..]
    prove way_back.size == 1
      or plan.has_edge(way_back[way_back.size - 2], way_back[way_back.size - 1])
    fail cycle
  }
}

// A task that's removed and added again comes back with no edges.
pub fn start_over(edit plan: Plan, task: Task) {
  claim every other: Task {
    not plan.has_edge(task, other) and not plan.has_edge(other, task)
  }

  plan.remove_node(task)
  plan.add_node(task)
}

// Naming a task by another value, with another title, never changes the one that's listed.
pub fn name_by_another_title(edit plan: Plan, task: Task, title: Text, other: Task) -> List<Task> {
  claim if succeeds and (old plan).holds(task) { result.has(task) }

  alias = Task { id: task.id, title }
  plan.add_node(alias)
  plan.add_edge(alias, other)
  plan.remove_edge(alias, other)
  tasks = plan.nodes()
  prove if plan.holds(task) { plan.lists(tasks, task) }

  tasks
}

// Whatever a task is renamed to, no other task is lost, overwritten or freed from waiting for it.
pub fn recode(edit plan: Plan, task: Task, renamed: Task, other: Task) {
  claim if (old plan).holds(other) and not plan.is_same(other, task) { plan.holds(other) }
  claim if (old plan).has_edge(task, other) {
    plan.has_edge(if succeeds { renamed } else { task }, other)
  }

  plan.rename_node(task, renamed)
}

// A rename can always be taken back, and that leaves every link and the order as they were.
pub fn undo_rename(edit plan: Plan, task: Task, renamed: Task, a: Task, b: Task) {
  claim succeeds
  claim plan.has_edge(a, b) == (old plan).has_edge(a, b)
  claim plan.precedes(a, b) == (old plan).precedes(a, b)

  plan.rename_node(task, renamed) catch _ { return }
  plan.rename_node(renamed, task)
}

// No batch gets two tasks to wait for each other, whatever it did first, and trying loses nothing.
pub fn deadlock(edit plan: Plan, earlier: [Change<Task>], a: Task, b: Task) {
  claim fails and identical(plan, old plan)

  var changes = copy earlier
  changes.push(:add_edge(a, b))
  prove plan.would_have_edge(changes, a, b)
  spec one_way = changes
  changes.push(:add_edge(b, a))
  prove identical(changes[..changes.size - 1], one_way)
  prove plan.would_have_edge(changes, a, b) and plan.would_have_edge(changes, b, a)
  plan.apply(changes)
}

// A batch that only adds things never loses a task or a link, and one that adds no link is never
// refused.
pub fn import_tasks(edit plan: Plan, changes: [Change<Task>], a: Task, b: Task) {
  spec only_adds = changes.all(change => change is :add_node(_) | :add_edge(_, _))

  claim if only_adds and (old plan).holds(a) { plan.holds(a) }
  claim if only_adds and (old plan).has_edge(a, b) { plan.has_edge(a, b) }
  claim if changes.all(change => change is not :add_edge(_, _)) { succeeds }

  prove if only_adds and plan.holds(a) {
    every count in 0..=changes.size {
      plan.would_have_node(changes[..count], a) and plan.would_hold(changes[..count], a)
    }
  }

  prove if only_adds and plan.has_edge(a, b) {
    every count in 0..=changes.size { plan.would_have_edge(changes[..count], a, b) }
  }

  plan.apply(changes)
}

// A removed input is no longer listed. This also has these four calls proved for Text nodes.
pub fn drop_input(edit sheet: TopoOrder<Text, Text>, input: Text, cell: Text) -> List<Text> {
  claim if succeeds { not sheet.lists(result, input) }

  sheet.add_node(cell)
  sheet.add_edge(input, cell)
  sheet.remove_edge(input, cell)
  sheet.predecessors(cell)
}
