// Syntax trees, as the rules see them.

pub type Symbol = Text where not it.is_empty()

pub type Leaf =
  | symbol(Symbol)  // a name, a number or an operator
  | string(Text)    // text that was written in quotes

pub type Form = leaf(Leaf) | list(List<Tree>)

pub data Tree {
  form: Form,
  line: Int,
  number: Int = 0,  // its place number, once the whole file has been read
}

// A leaf has no items.
pub fn Tree.items(self) -> [Tree] {
  match @form {
    :leaf(_) => []
    :list(items) => items
  }
}

// Returns the symbol that a list begins with, such as `if` or `+`. A number isn't a kind.
pub fn Tree.kind(self) -> Str? {
  :leaf(:symbol(name)) = (try @items().first()).form else return none
  if is_numeric(name) { none } else { name }
}

fn is_numeric(text: Str) -> Bool { text.trim_prefix("-").get(0) is some('0'..='9') }

// Returns whether two trees are the same code, wherever they were written.
pub fn Tree.is_same_code(self, other: Tree) -> Bool {
  match @form {
    :leaf(leaf) => other.form is :leaf(other_leaf) and leaf == other_leaf
    :list(items) => {
      :list(other_items) = other.form else return false
      if items.size != other_items.size { return false }
      for at, item in items {
        if not item.is_same_code(other_items[at]) { return false }
      }

      true
    }
  }
}

// Follows a route, which says which item to take at each level.
pub fn Tree.at(self, route: [Int]) -> read Tree? {
  claim result == @follow(route)

  [index, ..] = route else return self
  (try @items().get(index)).at(route[1..])
}

pub spec fn Tree.follow(self, route: [Int]) -> Tree? {
  decreases route.size
  claim if result is some(node) { node.node_count() <= @node_count() and @has_node(node) }

  proof @items_are_smaller()

  index = route.first() else return self
  (try @items().get(index)).follow(route[1..])
}

// The node at the end of a route, and if `is_rest`, the items after it in its list.
pub spec fn Tree.nodes_at(self, route: [Int], is_rest: Bool) -> [Tree] {
  claim every node in result { node.node_count() < @node_count() and @has_node(node) }

  index = route.last() else return []
  parent = @follow(route[..route.size - 1]) else return []
  proof parent.items_are_smaller()
  prove every item in parent.items() { @has_node(item) } by { @has_inner_nodes(parent, item) }
  item = parent.items().get(index) else return []
  if is_rest { parent.items()[index..] } else { [item] }
}

pub spec fn Tree.node_count(self) -> Int {
  claim result >= 1

  match @form {
    :leaf(_) => 1
    :list(items) => 1 + items.sum(item => item.node_count())
  }
}

pub proof fn Tree.items_are_smaller(self) {
  claim every item in @items() { item.node_count() < @node_count() }
}

pub spec fn Tree.has_node(self, node: Tree) -> Bool {
  self == node or (@form is :list(items) and any item in items { item.has_node(node) })
}

pub proof fn Tree.has_inner_nodes(self, node: Tree, inner: Tree) {
  claim if @has_node(node) and node.has_node(inner) { @has_node(inner) }

  if @form is :list(items) {
    prove every item in items {
      if item.has_node(node) and node.has_node(inner) { item.has_node(inner) }
    } by {
      item.has_inner_nodes(node, inner)
    }
  }
}
