part of meaning

// The items of the tree that a route goes into.
spec fn entered(tree: Tree, route: [Int], is_rest: Bool) -> [Tree] {
  index = route.first() else return []
  if not 0 <= index < tree.items().size { return [] }
  if is_rest and route.size == 1 { tree.items()[index..] } else { [tree.items()[index]] }
}

proof fn nodes_are_inside(tree: Tree, route: [Int], is_rest: Bool, number: Int) {
  decreases route.size
  claim place.uses(tree.nodes_at(route, is_rest), number)
    <= place.uses(entered(tree, route, is_rest), number)
  claim place.uses(entered(tree, route, is_rest), number) <= place.uses(tree.items(), number)

  if route.size > 1 {
    if tree.items().get(route[0]) is some(item) {
      nodes_are_inside(item, route[1..], is_rest, number)
    }
  }
}

proof fn nodes_are_apart(
  tree: Tree,
  left: [Int],
  is_left_rest: Bool,
  right: [Int],
  is_right_rest: Bool,
  at: Int,
  number: Int,
) {
  require 0 <= at < min(left.size, right.size),
    left[at] < right[at],
    not (is_left_rest and at == left.size - 1)
  decreases at
  claim place.uses(tree.nodes_at(left, is_left_rest), number)
      + place.uses(tree.nodes_at(right, is_right_rest), number)
    <= place.uses(tree.items(), number)

  items = tree.items()
  nodes_are_inside(tree, left, is_left_rest, number)
  nodes_are_inside(tree, right, is_right_rest, number)
  if 0 <= left[0] < items.size and 0 <= right[0] < items.size {
    if left[0] == right[0] {
      nodes_are_apart(
        items[left[0]],
        left[1..],
        is_left_rest,
        right[1..],
        is_right_rest,
        at - 1,
        number,
      )
    } else if at == 0 {
      prove uses_in(items[..right[0]][left[0]], number) <= place.uses(items[..right[0]], number)
      prove uses_in(items[right[0]..][0], number) <= place.uses(items[right[0]..], number)
    }
  }
}

proof fn variables_are_apart(
  tree: Tree,
  left: pattern.Variable,
  right: pattern.Variable,
  number: Int,
) {
  claim if left.is_left_of(right.route) {
    place.uses(tree.nodes_at(left.route, left.is_rest), number)
        + place.uses(tree.nodes_at(right.route, right.is_rest), number)
      <= place.uses(tree.items(), number)
  }

  prove every at in 0..min(left.route.size, right.route.size) {
    if left.route[at] < right.route[at] and not (left.is_rest and at == left.route.size - 1) {
      place.uses(tree.nodes_at(left.route, left.is_rest), number)
          + place.uses(tree.nodes_at(right.route, right.is_rest), number)
        <= place.uses(tree.items(), number)
    }
  } by {
    nodes_are_apart(tree, left.route, left.is_rest, right.route, right.is_rest, at, number)
  }
}

// A phrase speaks a number at most once, since its slots are separate.
proof fn slots_are_apart(items: [Item], tree: Tree, number: Int) {
  require phrase.has_separate_slots(items), place.uses(tree.items(), number) <= 1
  decreases items.size

  spec spoken = place.uses(items.flat_map(item => slot_nodes(item, tree)), number)
  claim spoken <= place.uses(tree.items(), number)
  claim spoken == 0 or any item in items { place.uses(slot_nodes(item, tree), number) > 0 }

  if items.last() is some(last) {
    before = items[..items.size - 1]
    slots_are_apart(before, tree, number)
    if last is :slot(b) {
      nodes_are_inside(tree, b.variable.route, b.variable.is_rest, number)
      if before.first_where(item => place.uses(slot_nodes(item, tree), number) > 0)
          is some(:slot(a)) {
        variables_are_apart(tree, a.variable, b.variable, number)
        variables_are_apart(tree, b.variable, a.variable, number)
      }
    }
  }
}

proof fn children_are_apart(book: Rulebook, tree: Tree, context: Context, number: Int) {
  require place.uses(tree.items(), number) <= 1
  claim place.uses(children(steps_of(book, tree, context)), number)
    <= place.uses(tree.items(), number)

  if winners(book.rules, context.voice.mode, tree).first() is some(winner) {
    slots_are_apart(book.rules[winner].phrase, tree, number)
  }
}

proof fn only_one_step_leads(steps: [Step], number: Int) {
  decreases steps.size
  claim steps.count(step => leads_to(step, number)) <= place.uses(children(steps), number)

  if steps.last() is some(last) { only_one_step_leads(steps[..steps.size - 1], number) }
}

// A node is spoken by way of the one child that holds it.
pub proof fn spoken_through(
  book: Rulebook,
  tree: Tree,
  context: Context,
  child: Child,
  number: Int,
) {
  require is_numbered(tree),
    steps_of(book, tree, context).has(:child(child)),
    uses_in(child.tree, number) > 0
  claim tree.number != number
  claim spoken_at(book, tree, context, number) == spoken_at(book, child.tree, child.context, number)

  steps = steps_of(book, tree, context)

  // Only one node has the number, so only one step can lead to it.
  prove uses_in(tree, number) == Int(tree.number == number) + place.uses(tree.items(), number) <= 1
  children_are_apart(book, tree, context, number)
  only_one_step_leads(steps, number)
}

pub proof fn child_is_inside(book: Rulebook, tree: Tree, context: Context, child: Child) {
  require steps_of(book, tree, context).has(:child(child))
  claim tree.has_node(child.tree)
}

pub proof fn spoken_is_inside(book: Rulebook, tree: Tree, context: Context, number: Int) {
  decreases tree.node_count()
  claim if spoken_at(book, tree, context, number) is some(node) {
    node.tree.number == number and tree.has_node(node.tree) and uses_in(tree, number) > 0
  }

  if steps_of(book, tree, context).first_where(step => leads_to(step, number))
      is some(:child(child)) {
    spoken_is_inside(book, child.tree, child.context, number)
    child_is_inside(book, tree, context, child)
    place.uses_inside(tree, child.tree, number)
    if spoken_at(book, child.tree, child.context, number) is some(node) {
      tree.has_inner_nodes(child.tree, node.tree)
    }
  }
}

// A child is on the path to a node exactly if it holds that node.
pub proof fn steps_on_path(
  book: Rulebook,
  tree: Tree,
  context: Context,
  path: [read Tree],
  number: Int,
) {
  claim if place.is_path(path, number) and is_numbered(path[0]) and path[0].has_node(tree) {
    every step in steps_of(book, tree, context) {
      if step is :child(child) {
        path[0].has_node(child.tree)
          and path.map(node => node.number).has(child.tree.number) == leads_to(step, number)
      }
    }
  } by {
    prove every step in steps_of(book, tree, context) {
      if step is :child(child) {
        path[0].has_node(child.tree)
          and path.map(node => node.number).has(child.tree.number) == leads_to(step, number)
      }
    } by {
      if step is :child(inner) {
        child_is_inside(book, tree, context, inner)
        path[0].has_inner_nodes(tree, inner.tree)
        place.is_on_path(path, inner.tree, number)
      }
    }
  }
}

pub proof fn path_ends_at_spoken(book: Rulebook, trees: [Tree], mode: Str, path: [read Tree]) {
  require path.size > 0

  spec last = path[path.size - 1]

  require path[0] == place.tree_with(trees, last.number)
  require if is_numbered(path[0]) { place.is_path(path, last.number) }

  claim if place.are_numbered(trees)
      and spoken_among(book, trees, mode, last.number) is some(spoken) {
    is_numbered(path[0]) and spoken.tree == last
  }

  if place.are_numbered(trees) and spoken_among(book, trees, mode, last.number) is some(spoken) {
    place.each_is_numbered(trees, path[0])
    spoken_is_inside(book, path[0], Context.starting_in(mode), last.number)
    place.same_number_same_node(path[0], spoken.tree, last)
  }
}

pub proof fn true_of_parent(
  summaries: [Summary],
  book: Rulebook,
  tree: Tree,
  context: Context,
  child: Child,
) {
  require steps_of(book, tree, context).has(:child(child))
  claim if is_numbered(tree) { is_numbered(child.tree) }
  claim if is_numbered(tree) and are_true_of(summaries, book, child.tree, child.context) {
    are_true_of(summaries, book, tree, context)
  }

  if is_numbered(tree) {
    child_is_inside(book, tree, context, child)
    if are_true_of(summaries, book, child.tree, child.context) {
      prove every summary in summaries {
        spoken_at(book, tree, context, summary.place.node)
          == spoken_at(book, child.tree, child.context, summary.place.node)
      } by {
        spoken_is_inside(book, child.tree, child.context, summary.place.node)
        spoken_through(book, tree, context, child, summary.place.node)
      }
    }
  }
}

// What's spoken inside a spoken node is spoken in the whole tree, and in the same context.
proof fn spoken_inside(book: Rulebook, tree: Tree, context: Context, outer: Int, inner: Int) {
  require is_numbered(tree)
  decreases tree.node_count()
  claim if spoken_at(book, tree, context, outer) is some(node)
      and spoken_at(book, node.tree, node.context, inner) is some(found) {
    spoken_at(book, tree, context, inner) == found
  }

  if tree.number != outer
      and steps_of(book, tree, context).first_where(step => leads_to(step, outer))
        is some(:child(child)) {
    child_is_inside(book, tree, context, child)

    // The child's nodes are among the tree's, so none of them share a number either.
    prove every number: Int { uses_in(child.tree, number) <= 1 } by {
      place.uses_inside(tree, child.tree, number)
    }

    spoken_inside(book, child.tree, child.context, outer, inner)
    spoken_is_inside(book, child.tree, child.context, inner)
    if uses_in(child.tree, inner) > 0 { spoken_through(book, tree, context, child, inner) }
  }
}

pub proof fn spoken_below(book: Rulebook, trees: [Tree], mode: Str, outer: Int, inner: Int) {
  require place.are_numbered(trees)
  claim if spoken_among(book, trees, mode, outer) is some(node) {
    is_numbered(node.tree)
      and if spoken_at(book, node.tree, node.context, inner) is some(found) {
        spoken_among(book, trees, mode, inner) == found
      }
  }

  if place.tree_with(trees, outer) is some(tree) {
    spoken_inside(book, tree, Context.starting_in(mode), outer, inner)
    spoken_is_inside(book, tree, Context.starting_in(mode), outer)
    prove place.uses(trees, inner) <= 1
  }
}

proof fn steps_inherit_spelling(book: Rulebook, tree: Tree, context: Context) {
  require context.voice.is_spelled
    or every rule in book.rules { not phrasing.asks_to_spell(rule.phrase) }
  claim phrasing.have_spelling(steps_of(book, tree, context), context.voice.is_spelled)
}
