// Small orders of Text nodes, and a key function for them, which the tests by example share.

import topo_order { TopoOrder }

pub type Order = TopoOrder<Text, Text>

pub fn lower(name: Text) -> Text { name.lower_ascii() }

pub fn order_of(nodes: [Text], edges: [(Text, Text)]) -> Order {
  filled(topo_order.new<Text>(), nodes, edges)
}

// Its keys ignore case.
pub fn caseless_order_of(nodes: [Text], edges: [(Text, Text)]) -> Order {
  filled(topo_order.keyed_by(lower), nodes, edges)
}

fn filled(take order: Order, nodes: [Text], edges: [(Text, Text)]) -> Order {
  for node in nodes { order.add_node(node) }
  for (from, to) in edges { order.add_edge(from, to) }
  order
}

pub fn edges_of(order: Order) -> List<(Text, Text)> {
  order.nodes().flat_map(from => order.successors(from).map(to => (from, to)))
}
