import ./notation

fn numbers(trees: [Tree]) -> List<Int> {
  var found = List<Int>()
  for tree in trees {
    found.push(tree.number)
    found.append(numbers(tree.items()))
  }

  found
}

expect numbers(notation.read_trees("(a (b (c)) (d)) e (())")) == [1, 8, 4, 9, 7, 10, 5, 11, 2, 3, 6]
