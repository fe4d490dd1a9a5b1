// Place numbers. They depend on the trees alone, so a number means the same node whatever the
// rules, the mode and the budget are.
import ./tree { Tree }

// Place 7 is the node with that number. Place 7.12 is its reading after the first 12 parts.
pub data Place { node: Int, skipped: Int = 0 }

pub Place is Shown {
  fn text(self) -> Text {
    if @skipped == 0 { "{@node}" } else { "{@node}.{@skipped}" }
  }
}

pub Place is FromText {
  misfit = "must be a place number, such as 7 or 7.12"

  fn read(text: Str) -> Place? {
    (node, skipped) = text.cut('.')
    Place { node: try parse_number(node), skipped: try parse_number(skipped else "0") }
  }
}

fn parse_number(digits: Str) -> Int? { Int.of(try digits.to_u64()) }

// Returns the nodes that lead from one of the trees down to the one with this number, inclusive.
pub fn path_to(trees: [Tree], node: Int) -> List<read Tree>? {
  for tree in trees {
    if tree.number == node { return [tree] }
    var path = path_to(tree.items(), node) else continue
    path.insert(0, tree)
    return path
  }

  none
}

// Adds the numbers of a node and of all the nodes inside it.
pub fn add_numbers(edit numbers: Set<Int>, tree: Tree) {
  numbers.add(tree.number)
  for item in tree.items() { add_numbers(edit numbers, item) }
}

// The nodes that are summarized most get the shortest numbers: first the trees themselves, then the
// lists inside them a level at a time, and last the leaves.
pub fn number(edit trees: List<Tree>) {
  var list_counts: List<Int> = [trees.size]
  for tree in trees { count_lists(tree, 1, edit list_counts) }

  var next = NextNumbers { by_level: [], leaf: 1 }
  for count in list_counts {
    next.by_level.push(next.leaf)
    next.leaf += count
  }

  for edit tree in trees { next.assign(edit tree, 0) }
}

// Counts the lists inside `parent`, whose items are at `level`.
fn count_lists(parent: Tree, level: Int, edit counts: List<Int>) {
  for item in parent.items() {
    if item.form is :leaf(_) { continue }
    if counts.size == level { counts.push(0) }
    counts[level] += 1
    count_lists(item, level + 1, edit counts)
  }
}

type NextNumbers { by_level: List<Int>, leaf: Int }

fn NextNumbers.assign(edit self, edit tree: Tree, level: Int) {
  edit next = if level > 0 and tree.form is :leaf(_) { @leaf } else { @by_level[level] }
  tree.number = next
  next += 1
  if edit tree.form is :list(items) {
    for edit item in items { @assign(edit item, level + 1) }
  }
}
