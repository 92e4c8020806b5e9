#!/bin/sh
# Adds the package to a new program, to check what only an importer sees.
set -eu

package=$PWD
work=$(mktemp -d)
trap 'rm -rf "$work"' EXIT

broken() {
  echo "broken: $1" >&2
  cat "$work/output" >&2
  exit 1
}

stet new "$work/app" tool empty > "$work/output" 2>&1 || broken "a program can be created"
cd "$work/app"
stet add "$package" me/topo_order > "$work/output" 2>&1 || broken "the package can be added"

# README.md explains this notice, so the two have to change together.
grep -qF 'has 8 calls of `panic` and 44 unproved guards that could panic.' "$work/output" ||
  broken "an importer is told what README.md says"

# The claims that no call panics are false for this key function, so the program would be rejected
# if the package made its importers repeat its proofs.
cat > src/main.stet << 'END'
import me/topo_order

fn number_of(name: Text) -> Int { name.to_int() else panic("a name is a number") }

fn main() {
  var order = topo_order.keyed_by(number_of)
  for name in ["3", "2", "1"] { order.add_node(name) }
  order.add_edge("01", "02")
  order.add_edge("02", "03")
  order.add_edge("03", "01") catch cycle { Console.print("{cycle}") }
  order.remove_edge("01", "02")
  order.remove_node("03")
  Console.print(order.nodes().join(" "))
  order.apply([:add_edge("02", "01"), :add_edge("4", "02")])
  Console.print(order.nodes().join(" "))
  order.rename_node("02", "5")
  order.rename_node("5", "01") catch e { Console.print("{e}") }
  order.rename_node("02", "6") catch e { Console.print("{e}") }
  Console.print(order.nodes().join(" "))
}
END

stet prove > "$work/output" 2>&1 || broken "a key function that can panic is accepted"
stet run > "$work/printed" 2> "$work/output" || broken "the program runs"
diff - "$work/printed" << 'END'
the edge would close a cycle: 3 -> 1 -> 2 -> 3
1 2
4 2 1
another node has the same key as 01
02 isn't in the order
4 5 1
END
