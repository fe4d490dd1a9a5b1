// Syntax trees, as the rules see them.

pub type Leaf =
  | symbol(Text)  // a name, a number or an operator
  | string(Text)  // text that was written in quotes

pub type Form = leaf(Leaf) | list(List<Tree>)

pub data Tree {
  form: Form,
  line: Int,
  number: Int = 0,  // its place number, once the whole file has been read
}

// A leaf has no items.
pub fn Tree.items(self) -> [Tree] {
  match @form {
    :leaf(_) => []
    :list(items) => items
  }
}

// Returns the symbol that a list begins with, such as `if` or `+`. A number isn't a kind.
pub fn Tree.kind(self) -> Str? {
  :leaf(:symbol(name)) = (try @items().first()).form else return none
  if is_numeric(name) { none } else { name }
}

pub fn is_numeric(text: Str) -> Bool { text.trim_prefix("-").get(0) is some('0'..='9') }

// Returns whether two trees are the same code, wherever they were written.
pub fn Tree.is_same_code(self, other: Tree) -> Bool {
  match @form {
    :leaf(leaf) => other.form is :leaf(other_leaf) and leaf == other_leaf
    :list(items) => {
      :list(other_items) = other.form else return false
      if items.size != other_items.size { return false }
      for at, item in items {
        if not item.is_same_code(other_items[at]) { return false }
      }

      true
    }
  }
}

// Follows a route, which says which item to take at each level.
pub fn Tree.at(self, route: [Int]) -> read Tree? {
  [index, ..] = route else return self
  (try @items().get(index)).at(route[1..])
}
