fn links_of(targets: [List<Size>]) -> List<Set<Size>> { targets.map(each => Set.of(each)) }

test "the shorter of two paths is found" {
  links = links_of([[1, 3], [2], [4], [4], []])
  expect search(links, [0, 1, 2, 3, 4], 0, 4) == :path([0, 3, 4])
}

test "a vertex is a path to itself" { expect search(links_of([[]]), [0], 0, 0) == :path([0]) }

test "a search forward stops at the goal's rank" {
  links = links_of([[1, 4], [4], [], [], [5], []])
  expect search(links, [0, 1, 2, 3, 4, 5], 0, 3) == :region([0, 1])
}

test "a search backward stops at the goal's rank" {
  links = links_of([[], [0], [], [], [1], [1, 4]])
  expect search(links, [0, 1, 2, 3, 4, 5], 5, 2) == :region([5, 4])
}

test "a vertex that two others lead to is visited once" {
  links = links_of([[1, 2], [3], [3], [], []])
  expect search(links, [0, 1, 2, 3, 4], 0, 4) == :region([0, 1, 2, 3])
}
