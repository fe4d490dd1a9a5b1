part of place

spec fn count_at(counts: [Int], level: Int) -> Int { counts.get(level) else 0 }

// How many numbers the trees, which are at `level`, take from the run of numbers for level `at`.
spec fn taken(trees: [Tree], level: Int, at: Int) -> Int {
  claim if at < level { result == 0 }

  trees.sum(tree => taken_by(tree, level, at))
}

spec fn taken_by(tree: Tree, level: Int, at: Int) -> Int {
  claim if at < level { result == 0 }
  claim if at == 0 and level == 0 { result == 1 }

  match tree.form {
    :leaf(_) => Int(level == 0 and at == 0)
    :list(items) => Int(at == level) + items.sum(item => taken_by(item, level + 1, at))
  }
}

// How many of the counters are past this number. It rises by one each time that's handed out.
spec fn NextNumbers.passed(self, number: Int) -> Int {
  @by_level.count(next => next > number) + Int(@leaf > number)
}

pub proof fn uses_inside(tree: Tree, node: Tree, number: Int) {
  require tree.has_node(node)
  claim uses_in(node, number) <= uses_in(tree, number)

  if tree != node
      and tree.form is :list(items)
      and items.first_where(item => item.has_node(node)) is some(item) {
    uses_inside(item, node, number)
  }
}

pub proof fn same_number_same_node(tree: Tree, a: Tree, b: Tree) {
  require is_numbered(tree), tree.has_node(a), tree.has_node(b), a.number == b.number
  claim a == b

  if tree.form is :list(items) {
    prove every item in items {
      if item.has_node(a) { uses_in(item, a.number) > 0 }
    } by {
      uses_inside(item, a, a.number)
    }

    prove every item in items {
      if item.has_node(b) { uses_in(item, a.number) > 0 }
    }

    if items.first_where(item => item.has_node(a)) is some(with_a)
        and items.first_where(item => item.has_node(b)) is some(with_b) {
      same_number_same_node(with_a, a, b)
    }
  }
}

proof fn path_through(tree: Tree, below: [read Tree], number: Int) {
  require below.size > 0, tree.items().has(below[0]), uses_in(below[0], number) > 0
  require if is_numbered(below[0]) { is_path(below, number) }
  claim if is_numbered(tree) { is_path([tree] + below, number) }

  if is_numbered(tree) {
    // Only one node has the number, so only one item can hold it.
    prove uses_in(tree, number) <= 1
    prove every node: Tree {
      if tree.has_node(node) and uses_in(node, number) > 0 {
        node == tree or below[0].has_node(node)
      }
    } by {
      if tree.items().first_where(item => item.has_node(node)) is some(item) {
        uses_inside(item, node, number)
      }
    }
  }
}

pub proof fn is_on_path(path: [read Tree], node: Tree, number: Int) {
  require is_path(path, number), is_numbered(path[0]), path[0].has_node(node)
  claim path.map(tree => tree.number).has(node.number) == (uses_in(node, number) > 0)

  if path.first_where(step => step.number == node.number) is some(step) {
    same_number_same_node(path[0], step, node)
  }
}

pub proof fn each_is_numbered(trees: [Tree], tree: Tree) {
  require are_numbered(trees), trees.has(tree)
  claim is_numbered(tree)
}
