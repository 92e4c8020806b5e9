import /tests/samples { lower }

test "a node is found by its key, and comes back as it was stored" {
  var table = NodeTable<Text, Text>.new(lower)
  slot = table.insert("Total")
  expect table.slot_of("TOTAL") == slot and table.slot_of("tax") is none
  expect table.node_at(slot) == "Total"
  expect table.is_same("tax", "Tax") and not table.is_same("tax", "total")
}

test "a removed node's slot goes to the next one" {
  var table = NodeTable<Text, Text>.new(lower)
  expect table.insert("a") == 0 and table.insert("b") == 1
  expect table.remove("A") == 0 and table.remove("a") is none
  expect table.size() == 1 and table.used_slots() == [1]
  expect table.insert("c") == 0 and table.insert("d") == 2
  expect table.slot_of("a") is none and table.node_at(0) == "c"
}

test "a replaced value's slot is found by the new key alone" {
  var table = NodeTable<Text, Text>.new(lower)
  expect table.insert("a") == 0 and table.insert("b") == 1
  table.replace(0, "c")
  table.replace(1, "B")
  expect table.slot_of("a") is none and table.slot_of("c") == 0 and table.slot_of("b") == 1
  expect table.node_at(0) == "c" and table.node_at(1) == "B" and table.size() == 2
}
