// The left side of a rule. A pattern is written as a tree, in which some symbols are holes:
//
//   ?name      any one node           _      the same, to be left unspoken
//   ?name...   the rest of a list     _...   the same, to be left unspoken
import unicode
import ./notation { Mistake }
import ./tree { Leaf, Tree }

type Shape =
  | hole(name: Text?)
  | leaf(Leaf)
  | list(items: List<Shape>, is_open: Bool)  // an open list may have more items after these

// Where a name stands in a pattern. For the rest of a list, the route leads to its first item.
pub data Variable { name: Text, route: List<Int>, is_rest: Bool }

// Returns whether the variable's nodes lie wholly to the left of where a route leads.
pub spec fn Variable.is_left_of(self, route: [Int]) -> Bool {
  any at in 0..min(@route.size, route.size) {
    @route[at] < route[at] and not (@is_rest and at == @route.size - 1)
  }
}

// No node belongs to two of these variables.
pub spec fn are_in_order(variables: [Variable]) -> Bool {
  every j in 0..variables.size {
    every i in 0..j { variables[i].is_left_of(variables[j].route) }
  }
}

// Two holes with the same name, which have to hold the same code.
type Repeat { first: List<Int>, again: List<Int> }

pub type Pattern {
  shape: Shape,
  repeats: List<Repeat> = [],
  pub readonly variables: List<Variable> = [],
}
  claim are_in_order(@variables)

pub fn Pattern.new(written: Tree) -> Pattern {
  var pattern = Pattern { shape: :hole(none) }, route = List<Int>()
  pattern.shape = pattern.compile(written, edit route)

  // Its phrase would speak the node by the same rule again, without end.
  if pattern.shape is :hole(some(name)) {
    fail mistake(written, "the variable {name} can't be a whole pattern")
  }

  pattern
}

pub fn Pattern.matches(self, tree: Tree) -> Bool {
  @shape.fits(tree) and @repeats.all(repeat => repeat.holds_in(tree))
}

// This is what "more specific" means: `other` matches every tree that this does, and more.
pub fn Pattern.is_narrower_than(self, other: Pattern) -> Bool {
  other.covers(self) and not @covers(other)
}

// Returns whether this matches every tree that `other` does.
fn Pattern.covers(self, other: Pattern) -> Bool {
  @shape.covers(other.shape) and @repeats.all(repeat => repeat.is_forced_by(other.shape))
}

// Returns the nodes that the variable stands for, in a tree that its pattern matches.
pub fn Variable.nodes_in(self, tree: Tree) -> [Tree] {
  from tree

  claim result == tree.nodes_at(@route, @is_rest)

  last = @route.size - 1
  parent = tree.at(@route[..last]) else panic("the pattern matches the tree")
  rest = parent.items()[@route[last]..]
  if @is_rest { rest } else { rest[..1] }
}

fn Shape.fits(self, tree: Tree) -> Bool {
  match self {
    :hole(_) => true
    :leaf(leaf) => tree.form is :leaf(found) and found == leaf
    :list(shapes, is_open) => {
      :list(items) = tree.form else return false
      if items.size < shapes.size or (items.size > shapes.size and not is_open) { return false }
      for at, shape in shapes {
        if not shape.fits(items[at]) { return false }
      }

      true
    }
  }
}

fn Repeat.holds_in(self, tree: Tree) -> Bool {
  tree.at(@first) is some(a) and tree.at(@again) is some(b) and a.is_same_code(b)
}

fn Shape.covers(self, other: Shape) -> Bool {
  match self {
    :hole(_) => true
    :leaf(leaf) => other is :leaf(found) and found == leaf
    :list(shapes, is_open) => {
      :list(others, is_other_open) = other else return false
      may_be_longer = is_other_open or others.size > shapes.size
      if others.size < shapes.size or (may_be_longer and not is_open) { return false }
      for at, shape in shapes {
        if not shape.covers(others[at]) { return false }
      }

      true
    }
  }
}

// Returns whether the repeat holds in every tree that's matched by the pattern with this shape.
fn Repeat.is_forced_by(self, shape: Shape) -> Bool {
  shape.at(@first) is some(a) and shape.at(@again) is some(b) and a == b and a.is_fixed()
}

// Returns whether only one tree fits, once it's known what the variables stand for.
fn Shape.is_fixed(self) -> Bool {
  match self {
    :hole(name) => name is not none
    :leaf(_) => true
    :list(shapes, is_open) => not is_open and shapes.all(shape => shape.is_fixed())
  }
}

fn Shape.at(self, route: [Int]) -> read Shape? {
  [index, ..] = route else return self
  :list(shapes, _) = self else return none
  (try shapes.get(index)).at(route[1..])
}

fn mistake(written: Tree, message: Str) -> Mistake { Mistake { line: written.line, message } }

spec fn Variable.is_within(self, route: [Int]) -> Bool {
  @route.size >= route.size + Int(@is_rest)
    and every at in 0..route.size { @route[at] == route[at] }
}

// Returns the shape of the part at `route`, and declares the variables in it.
fn Pattern.compile(edit self, written: Tree, edit route: List<Int>) -> Shape {
  proved require every variable in @variables { variable.is_left_of(route) }

  claim if succeeds {
    route == old route and every variable in @variables {
      (old @variables).has(variable) or variable.is_within(route)
    }
  }

  match written.form {
    :leaf(:string(text)) => :leaf(:string(text))
    :leaf(:symbol(symbol)) => match role_of(symbol) {
      :literal(name) => :leaf(:symbol(name))
      :hole => :hole(@declare(written, symbol, route, is_rest: false))
      :rest(_) => fail mistake(written, "three dots can only follow the last item of a list")
    }
    :list(items) => {
      var shapes = List<Shape>()
      for at, item in items {
        invariant if at < items.size {
          every variable in @variables { variable.is_left_of(route + [at]) }
        }

        route.push(at)
        if at == items.size - 1
            and item.form is :leaf(:symbol(symbol))
            and role_of(symbol) is :rest(hole) {
          if not is_hole(hole) {
            fail mistake(item, "three dots have to be joined to a variable or an underscore")
          }

          _ = @declare(item, hole, route, is_rest: true)
        } else {
          shapes.push(@compile(item, edit route))
        }

        _ = route.pop()
      }

      is_open = shapes.size < items.size
      :list(shapes, is_open)
    }
  }
}

// Declares a hole's variable, and returns its name. An underscore has none.
fn Pattern.declare(edit self, written: Tree, hole: Str, route: [Int], is_rest: Bool) -> Text? {
  proved require every variable in @variables { variable.is_left_of(route) }

  claim every variable in @variables {
    (old @variables).has(variable) or (variable.route == route and variable.is_rest == is_rest)
  }

  name = try variable_name(hole)
  if @variables.first_where(variable => variable.name == name) is some(earlier) {
    if is_rest or earlier.is_rest {
      fail mistake(written, "the variable {name} is the rest of a list, so it can't be repeated")
    }

    @repeats.push(Repeat { first: earlier.route, again: route })
  } else {
    @variables.push(Variable { name, route, is_rest })
  }

  name
}

// What a symbol means in a pattern.
type Role = literal(Str) | hole | rest(before_dots: Str)

fn role_of(symbol: Str) -> Role {
  if backslashed_name(symbol) is some(name) { return :literal(name) }
  if symbol.strip_suffix("...") is some(before_dots) { return :rest(before_dots) }
  if is_hole(symbol) { :hole } else { :literal(symbol) }
}

// A symbol that begins with a backslash always matches one name, which this returns. The first
// backslash is only an escape if what follows all the leading ones would be read as a hole, as the
// rest of a list or as JSON. That leaves names such as `\=` to stand for themselves.
fn backslashed_name(symbol: Str) -> Str? {
  escaped = try symbol.strip_prefix("\\")
  (_, bare) = unicode.split_prefix_where(escaped, c => c == '\\')
  if is_hole(bare) or bare.ends_with("...") or bare.starts_with("[") { escaped } else { symbol }
}

fn is_hole(symbol: Str) -> Bool { symbol == "_" or variable_name(symbol) is not none }

// A name begins with a letter, which leaves operators such as `??` to stand for themselves.
fn variable_name(symbol: Str) -> Str? {
  name = try symbol.strip_prefix("?")
  (first, _) = try name.bytes.decode_char(0)
  if unicode.is_letter(first) { name } else { none }
}
