// Keeps nodes in topological order while edges are added and removed.

pub module
