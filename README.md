# topo_order
A Stet package that keeps your nodes in topological order while edges come and go, and refuses any
edge that would close a cycle. SPEC.md describes it.
