part of place

spec fn count_at(counts: [Int], level: Int) -> Int { counts.get(level) else 0 }

// How many numbers the trees, which are at `level`, take from the run of numbers for level `at`.
spec fn taken(trees: [Tree], level: Int, at: Int) -> Int {
  claim if at < level { result == 0 }

  trees.sum(tree => taken_by(tree, level, at))
}

spec fn taken_by(tree: Tree, level: Int, at: Int) -> Int {
  claim if at < level { result == 0 }
  claim if at == 0 and level == 0 { result == 1 }

  match tree.form {
    :leaf(_) => Int(level == 0 and at == 0)
    :list(items) => Int(at == level) + items.sum(item => taken_by(item, level + 1, at))
  }
}

// How many of the counters are past this number. It rises by one each time that's handed out.
spec fn NextNumbers.passed(self, number: Int) -> Int {
  @by_level.count(next => next > number) + Int(@leaf > number)
}
