import ./notation

fn numbers(trees: [Tree]) -> List<Int> {
  var found = List<Int>()
  for tree in trees {
    found.push(tree.number)
    found.append(numbers(tree.items()))
  }

  found
}

expect numbers(notation.parse_trees("(a (b (c)) (d)) e (())"))
  == [1, 8, 4, 9, 7, 10, 5, 11, 2, 3, 6]

test "a path leads down to its node" {
  trees = notation.parse_trees("(a (b (c)) (d)) e (())")
  expect (try path_to(trees, 10)).map(tree => tree.number) == [1, 4, 7, 10]
  expect path_to(trees, each(0, 12)) is none
}

test "a place reads back as it's printed" (node: Size, skipped: Size, mode: Size) {
  place = each(Place { node, skipped }, Place { node, skipped: skipped + 1, mode })
  expect Place.read(place.text()) == place
}

expect Place.read(each("", "-1", "1.", "1.0.3", "1.2.3.4", "one", "9223372036854775808")) is none
