// Place numbers. They depend on the trees alone, so a number means the same node whatever the
// rules, the mode and the budget are.
part proofs/place

import ./tree { Tree }

type Natural = Int where it >= 0

// Place 7 is the node with that number. Place 7.12 is a "more" place: that node's reading after its
// first 12 parts. Those depend on the mode that the trees start in, so any but the default one is
// added, as in 7.12.3.
pub data Place {
  node: Int,
  skipped: Natural = 0,
  mode: Int = 0,  // the one that the trees start in, as a position in the rulebook's modes
}

pub fn Place.is_more(self) -> Bool {
  // Other claims call this, and rely on an ordinary place being the only kind that skips nothing.
  claim result == (@skipped != 0)

  @skipped > 0
}

pub Place is Shown {
  fn text(self) -> Text {
    if not @is_more() { return "{@node}" }
    if @mode == 0 { "{@node}.{@skipped}" } else { "{@node}.{@skipped}.{@mode}" }
  }
}

pub Place is FromText {
  misfit = "must be a place number, such as 7 or 7.12"

  fn read(text: Str) -> Place? {
    match text.split('.').map(parse_number) {
      [some(node)] => Place { node }
      [some(node), some(skipped)] => Place { node, skipped }
      [some(node), some(skipped), some(mode)] => {
        place = Place { node, skipped, mode }
        if place.is_more() { place } else { none }
      }
      else => none
    }
  }
}

fn parse_number(digits: Str) -> Natural? { Natural.of(try digits.to_u64()) }

// How many of the nodes in the trees have this number.
pub spec fn uses(trees: [Tree], number: Int) -> Int {
  claim result >= 0

  trees.sum(tree => uses_in(tree, number))
}

pub spec fn uses_in(tree: Tree, number: Int) -> Int {
  claim result >= 0

  // A lemma's numbers have no limit, but `every number: Int` only covers those of 64 bits.
  claim result == 0 or Int.min_value() <= number <= Int.max_value()

  Int(tree.number == number) + match tree.form {
    :leaf(_) => 0
    :list(items) => items.sum(item => uses_in(item, number))
  }
}

pub spec fn is_numbered(tree: Tree) -> Bool {
  every number: Int { uses_in(tree, number) <= 1 }
}

// The first of the trees that has a node with this number.
pub spec fn tree_with(trees: [Tree], number: Int) -> Tree? {
  trees.first_where(tree => uses_in(tree, number) > 0)
}

pub spec fn are_numbered(trees: [Tree]) -> Bool {
  every number: Int { uses(trees, number) <= 1 }
}

// Returns the nodes that lead from one of the trees down to the one with this number, inclusive.
pub fn path_to(trees: [Tree], node: Int) -> List<read Tree>? {
  claim (result is none) == (uses(trees, node) == 0)
  claim if result is some(path) {
    path.size > 0 and path[0] == tree_with(trees, node) and path[path.size - 1].number == node
  }

  claim if result is some(path) and is_numbered(path[0]) { is_path(path, node) }

  for tree in trees {
    prove uses_in(tree, node) == Int(tree.number == node) + uses(tree.items(), node)
    if tree.number == node { return [tree] }

    var path = path_to(tree.items(), node) else continue
    proof path_through(tree, path, node)
    path.insert(0, tree)
    return path
  }

  none
}

// Of the nodes in its first tree, the path has just those that hold the one with this number.
pub spec fn is_path(path: [read Tree], number: Int) -> Bool {
  path.size > 0
    and every step in path { path[0].has_node(step) and uses_in(step, number) > 0 }
    and every node: Tree {
      if path[0].has_node(node) and uses_in(node, number) > 0 { path.has(node) }
    }
}

// Adds the numbers of a node and of all the nodes inside it.
pub fn add_numbers(edit numbers: Set<Int>, tree: Tree) {
  numbers.add(tree.number)
  for item in tree.items() { add_numbers(edit numbers, item) }
}

// The nodes that are summarized most get the shortest numbers: first the trees themselves, then the
// lists inside them a level at a time, and last the leaves.
pub fn number(edit trees: List<Tree>) {
  claim are_numbered(trees)

  var list_counts: List<Int> = [trees.size]
  for done, tree in trees {
    invariant list_counts.size > 0 and count_at(list_counts, 0) == trees.size
    invariant every level: Int {
      if level > 0 {
        count_at(list_counts, level) == taken(trees[..done], 0, level)
      }
    }

    count_lists(tree, 1, edit list_counts)
  }

  var next = NextNumbers { by_level: [], leaf: 1 }
  for done, count in list_counts {
    invariant next.by_level.size == done
    invariant every level in 0..done {
      next.by_level[level] + list_counts[level]
        == if level + 1 < done { next.by_level[level + 1] } else { next.leaf }
    }

    next.by_level.push(next.leaf)
    next.leaf += count
  }

  spec first = next
  next.assign(edit trees, 0)

  // Each level's numbers end where the next level's begin.
  prove next.by_level == first.by_level[1..] + [first.leaf]
}

// Counts the lists inside `parent`, whose items are at `level`.
fn count_lists(parent: Tree, level: Int, edit counts: List<Int>) {
  proved require level > 0

  claim counts.size >= (old counts).size
  claim every at: Int {
    count_at(counts, at) == count_at(old counts, at) + taken(parent.items(), level, at)
  }

  for item in parent.items() {
    if item.form is :leaf(_) { continue }
    if counts.size == level { counts.push(0) }
    counts[level] += 1
    count_lists(item, level + 1, edit counts)
  }
}

type NextNumbers { by_level: List<Int>, leaf: Int }

fn NextNumbers.assign(edit self, edit trees: [Tree], level: Int) {
  proved require level >= 0

  claim @by_level.size == (old @by_level).size
  claim every at in 0..@by_level.size {
    @by_level[at] == (old @by_level)[at] + taken(old trees, level, at)
  }

  claim every number: Int {
    uses(trees, number) == @passed(number) - (old self).passed(number)
  }

  for edit tree in trees { @assign_one(edit tree, level) }
}

fn NextNumbers.assign_one(edit self, edit tree: Tree, level: Int) {
  proved require level >= 0

  claim @by_level.size == (old @by_level).size
  claim every at in 0..@by_level.size {
    @by_level[at] == (old @by_level)[at] + taken_by(old tree, level, at)
  }

  claim every number: Int {
    uses_in(tree, number) == @passed(number) - (old self).passed(number)
  }

  edit next = if level > 0 and tree.form is :leaf(_) { @leaf } else { @by_level[level] }
  tree.number = next
  next += 1
  if edit tree.form is :list(items) { @assign(edit items, level + 1) }
}
