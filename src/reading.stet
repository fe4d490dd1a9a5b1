// Reads a whole tree, by phrasing each of its nodes.
import ./assembly { NodeReading, Reading, add_child, add_words }
import ./choice { Ties, add_ties, has_all, node_steps }
import ./label { Labeler }
import ./meaning {
  are_true_of, is_tie, meets_tie, spoken_among, spoken_at, steps_of, steps_reading, whole_reading,
}
import ./outline { Part, content, summaries }
import ./phrasing { Child, Context }
import ./place { Place }
import ./rulebook { Rulebook }
import ./tree { Tree }
import ./unspoken

// Each tree gets a narrator of its own, so its parts can't depend on what was read before it.
pub fn read_tree(book: Rulebook, tree: Tree, context: Context) -> Reading {
  claim content(result.parts) == whole_reading(book, tree, context)
  claim if place.is_numbered(tree) { are_true_of(summaries(result.parts), book, tree, context) }
  claim every tie: List<Int> {
    if meets_tie(book, tree, context, tie) { result.ties.has(tie) }
  }

  var narrator = Narrator { book }
  parts = narrator.read_node(tree, context).parts

  // The top of a reading is never summarized, but a sample has to show any tie on its label too.
  _ = narrator.labeler.own_label(book, tree, context.voice, edit narrator.ties)
  Reading { parts, ties: narrator.ties }
}

// Returns what a place stands for, when each of the trees starts in the place's mode.
pub fn read_place(book: Rulebook, trees: [Tree], wanted: Place) -> Reading? {
  var whole = try read_numbered(book, trees, try book.modes.get(wanted.mode), wanted.node)
  if wanted.is_more() and wanted.skipped >= whole.parts.size { return none }
  Reading { parts: whole.parts.split_off(wanted.skipped), ties: take whole.ties }
}

// The ties include those above the node, since they may decide its context.
fn read_numbered(book: Rulebook, trees: [Tree], first_mode: Str, number: Int) -> Reading? {
  claim (result is none) == (place.uses(trees, number) == 0)
  claim if place.are_numbered(trees)
      and spoken_among(book, trees, first_mode, number) is some(spoken) {
    read_tree(book, spoken.tree, spoken.context) returns _
      and result is some(found)
      and found.parts == read_tree(book, spoken.tree, spoken.context).parts
      and has_all(found.ties, read_tree(book, spoken.tree, spoken.context).ties)
  }

  path = try place.path_to(trees, number)
  node = path[path.size - 1]
  proof meaning.path_ends_at_spoken(book, trees, first_mode, path)
  var ties = Ties()
  inner = match spoken_context(book, path, first_mode, edit ties) {
    some(context) => read_tree(book, node, context)
    none => unspoken.read_last(book, path, first_mode)
  }

  add_ties(edit ties, inner.ties)
  Reading { parts: take inner.parts, ties }
}

// Returns the context that the rules along a path speak its last node in, or none if they don't.
fn spoken_context(book: Rulebook, path: [read Tree], first_mode: Str, edit ties: Ties) -> Context? {
  proved require path.size > 0

  spec number = path[path.size - 1].number
  spec is_sound = place.is_numbered(path[0]) and place.is_path(path, number)
  claim if is_sound
      and spoken_at(book, path[0], Context.starting_in(first_mode), number) is some(node) {
    result == node.context
  }

  on_path = Set.of(path.map(tree => tree.number))
  var current = Child { tree: path[0], context: Context.starting_in(first_mode) }
  while current.tree.number != path[path.size - 1].number {
    invariant if is_sound {
      path[0].has_node(current.tree)
        and spoken_at(book, current.tree, current.context, number)
          == spoken_at(book, path[0], Context.starting_in(first_mode), number)
    }

    steps = node_steps(book, current.tree, current.context, edit ties)
    proof meaning.steps_on_path(book, current.tree, current.context, path, number)
    next = steps.first_where(step => step is :child(child) and on_path.has(child.tree.number))
    prove if is_sound {
      next == steps.first_where(step => meaning.leads_to(step, number))
    }

    some(:child(below)) = next else return none
    current = below
  }

  current.context
}

type Narrator { book: read Rulebook, ties: Ties = Map(), labeler: Labeler = Labeler.new() }

fn Narrator.read_node(edit self, tree: Tree, context: Context) -> NodeReading {
  claim content(result.parts) == whole_reading(@book, tree, context)
  claim result.is_wrapper == (steps_of(@book, tree, context) is [:child(_)])
  claim if place.is_numbered(tree) { are_true_of(summaries(result.parts), @book, tree, context) }
  claim has_all(@ties, old @ties)
  claim every tie: List<Int> {
    if meets_tie(@book, tree, context, tie) {
      @ties.has(tie) or is_tie(@book.summaries, tree, context.voice.mode, tie)
    }
  }

  var parts = List<Part>()
  steps = node_steps(@book, tree, context, edit @ties)
  for at, step in steps {
    invariant content(parts) == steps_reading(@book, tree, steps[..at])
    invariant if place.is_numbered(tree) { are_true_of(summaries(parts), @book, tree, context) }
    invariant every tie: List<Int> {
      if is_tie(@book.rules, tree, context.voice.mode, tie) { @ties.has(tie) }
    }

    invariant every done in steps[..at] {
      if done is :child(child) {
        every tie: List<Int> {
          if meets_tie(@book, child.tree, child.context, tie) { @ties.has(tie) }
        }
      }
    }

    if step is :child(child) {
      inner = @read_child(child.tree, child.context)
      proof meaning.true_of_parent(summaries(inner), @book, tree, context, child)
      add_child(edit parts, inner, child.is_folded)
    } else {
      add_words(edit parts, step)
    }
  }

  NodeReading { parts, is_wrapper: steps is [:child(_)] }
}

fn Narrator.read_child(edit self, tree: Tree, context: Context) -> List<Part> {
  claim content(result) == whole_reading(@book, tree, context)
  claim if place.is_numbered(tree) { are_true_of(summaries(result), @book, tree, context) }
  claim has_all(@ties, old @ties)
  claim every tie: List<Int> {
    if meets_tie(@book, tree, context, tie) { @ties.has(tie) }
  }

  node = @read_node(tree, context)
  node.into_child(tree, @labeler.own_label(@book, tree, context.voice, edit @ties))
}
