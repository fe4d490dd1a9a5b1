// Reads a whole tree, by phrasing each of its nodes.
import ./assembly { NodeReading, Reading, add_child, add_words }
import ./choice { Ties, add_ties, has_all, node_steps }
import ./grouping
import ./label { Labeler }
import ./meaning {
  are_true_of, is_tie, meets_tie, spoken_among, spoken_at, steps_of, steps_reading, whole_reading,
}
import ./outline { Part, content, summaries }
import ./phrase { GroupWords }
import ./phrasing { Child, Context, Step, rule_steps }
import ./place { Place }
import ./rule { best_rules }
import ./rulebook { Rulebook }
import ./tree { Tree }

// Each tree gets a narrator of its own, so its parts can't depend on what was read before it.
pub fn read_tree(book: Rulebook, tree: Tree, context: Context) -> Reading {
  claim content(result.parts) == whole_reading(book, tree, context)
  claim if place.is_numbered(tree) { are_true_of(summaries(result.parts), book, tree, context) }
  claim every tie: List<Int> {
    if meets_tie(book, tree, context, tie) { result.ties.has(tie) }
  }

  var narrator = Narrator { book }
  parts = narrator.read_top(tree, context)
  Reading { parts, ties: narrator.ties }
}

// Returns what a place stands for, when each of the trees starts in the place's mode.
pub fn read_place(book: Rulebook, trees: [Tree], wanted: Place) -> Reading? {
  var whole = try read_node(book, trees, try book.modes.get(wanted.mode), wanted.node)
  if wanted.is_more() and wanted.skipped >= whole.parts.size { return none }
  Reading { parts: whole.parts.split_off(wanted.skipped), ties: take whole.ties }
}

// The ties include those above the node, since they may decide its context.
fn read_node(book: Rulebook, trees: [Tree], first_mode: Str, number: Int) -> Reading? {
  claim (result is none) == (place.uses(trees, number) == 0)
  claim if place.are_numbered(trees)
      and spoken_among(book, trees, first_mode, number) is some(spoken) {
    read_tree(book, spoken.tree, spoken.context) returns _
      and result is some(found)
      and found.parts == read_tree(book, spoken.tree, spoken.context).parts
      and has_all(found.ties, read_tree(book, spoken.tree, spoken.context).ties)
  }

  path = try place.path_to(trees, number)
  node = path[path.size - 1]
  proof meaning.path_ends_at_spoken(book, trees, first_mode, path)
  var narrator = Narrator { book }
  context = narrator.spoken_context(path, first_mode) else {
    parts = narrator.read_top(node, narrator.pin_contexts(path, first_mode))
    return Reading { parts, ties: narrator.ties }
  }

  inner = read_tree(book, node, context)
  add_ties(edit narrator.ties, inner.ties)
  Reading { parts: take inner.parts, ties: narrator.ties }
}

type Narrator {
  book: read Rulebook,
  ties: Ties = Map(),
  labeler: Labeler = Labeler.new(),

  // The context of each node by its number, whatever the phrase that speaks it says. It's only
  // filled to expand a node that the rules don't speak.
  pinned: Map<Int, Context> = Map(),
}

// The top of a reading is never summarized, but a sample has to show any tie on its label too.
fn Narrator.read_top(edit self, tree: Tree, context: Context) -> List<Part> {
  parts = @read_tree(tree, context).parts
  _ = @labeler.own_label(@book, tree, context.voice, edit @ties)
  parts
}

fn Narrator.read_tree(edit self, tree: Tree, context: Context) -> NodeReading {
  claim if @pinned.is_empty() {
    content(result.parts) == whole_reading(@book, tree, context)
      and result.is_wrapper == (steps_of(@book, tree, context) is [:child(_)])
  }

  claim if @pinned.is_empty() and place.is_numbered(tree) {
    are_true_of(summaries(result.parts), @book, tree, context)
  }

  claim has_all(@ties, old @ties)
  claim if @pinned.is_empty() {
    every tie: List<Int> {
      if meets_tie(@book, tree, context, tie) {
        @ties.has(tie) or is_tie(@book.summaries, tree, context.voice.mode, tie)
      }
    }
  }

  var parts = List<Part>()
  steps = @with_missing_groups(node_steps(@book, tree, context, edit @ties))
  for at, step in steps {
    invariant if @pinned.is_empty() and place.is_numbered(tree) {
      are_true_of(summaries(parts), @book, tree, context)
    }

    invariant has_all(@ties, old @ties)
    invariant every tie: List<Int> {
      if is_tie(@book.rules, tree, context.voice.mode, tie) { @ties.has(tie) }
    }

    invariant if @pinned.is_empty() {
      every done in steps[..at] {
        if done is :child(child) {
          every tie: List<Int> {
            if meets_tie(@book, child.tree, child.context, tie) { @ties.has(tie) }
          }
        }
      }
    }

    invariant if @pinned.is_empty() { content(parts) == steps_reading(@book, tree, steps[..at]) }

    match step {
      :token(_) | :grouping(_) => add_words(edit parts, step)
      :child(child) if @is_missing_spelling(child) => @add_spelled(edit parts, child.tree)
      :child(child) => {
        its_context = @pinned.get(child.tree.number) else child.context
        inner = @read_child(child.tree, its_context)
        proof if @pinned.is_empty() {
          meaning.true_of_parent(summaries(inner), @book, tree, context, child)
        }

        add_child(edit parts, inner, child.is_folded)
      }
    }
  }

  NodeReading { parts, is_wrapper: steps is [:child(_)] }
}

// Returns the context that the rules along a path speak its last node in, or none if they don't.
fn Narrator.spoken_context(edit self, path: [read Tree], first_mode: Str) -> Context? {
  proved require path.size > 0

  spec number = path[path.size - 1].number
  spec is_sound = place.is_numbered(path[0]) and place.is_path(path, number)
  claim if is_sound
      and spoken_at(@book, path[0], Context.starting_in(first_mode), number) is some(node) {
    result == node.context
  }

  on_path = Set.of(path.map(tree => tree.number))
  var current = Child { tree: path[0], context: Context.starting_in(first_mode) }
  while current.tree.number != path[path.size - 1].number {
    invariant if is_sound {
      path[0].has_node(current.tree)
        and spoken_at(@book, current.tree, current.context, number)
          == spoken_at(@book, path[0], Context.starting_in(first_mode), number)
    }

    steps = node_steps(@book, current.tree, current.context, edit @ties)
    proof meaning.steps_on_path(@book, current.tree, current.context, path, number)
    next = steps.first_where(step => step is :child(child) and on_path.has(child.tree.number))
    prove if is_sound {
      next == steps.first_where(step => meaning.leads_to(step, number))
    }

    some(:child(below)) = next else return none
    current = below
  }

  current.context
}

// A place number doesn't say where it was heard, so a node can have only one context. But if a rule
// reaches into a list, then both that rule and the list's own give contexts to what's inside it.
// The outer one wins. Returns the context of the path's last node.
fn Narrator.pin_contexts(edit self, path: [read Tree], first_mode: Str) -> Context {
  var needed = Set.of(path.map(tree => tree.number))
  place.add_numbers(edit needed, path[path.size - 1])

  // A node that nothing above it speaks has its parent's mode and spelling.
  var inherited = Context.starting_in(first_mode)
  for tree in path {
    @pin(tree, inherited, needed)
    inherited = Context { voice: @pinned[tree.number].voice }
  }

  @pinned[path[path.size - 1].number]
}

// Pins the contexts of a node and of all that it speaks, apart from those that already have one.
fn Narrator.pin(edit self, tree: Tree, context: Context, needed: Set<Int>) {
  if @pinned.has(tree.number) or not needed.has(tree.number) { return }
  @pinned[tree.number] = context
  for step in node_steps(@book, tree, context, edit @ties) {
    if step is :child(child) { @pin(child.tree, child.context, needed) }
  }
}

// An operand that an outer rule has pinned may not group itself where the list's own rule needs
// it to. The list then speaks that group around it.
fn Narrator.with_missing_groups(self, take steps: List<Step>) -> List<Step> {
  from steps

  if @pinned.is_empty() { return steps }

  var all = List<Step>()
  for step in take steps {
    if step is :child(child) and @missing_group(child) is some(words) {
      all.append(grouping.enclose([step], words))
    } else {
      all.push(step)
    }
  }

  all
}

fn Narrator.missing_group(self, child: Child) -> GroupWords? {
  // A wrapper's own rule needs no group, so that's left to the list with the operand slot.
  if not child.is_in_operand_slot { return none }

  var tree: read Tree = child.tree
  loop {
    pinned = @pinned[tree.number]
    rule = @book.rules[try best_rules(@book.rules, pinned.voice.mode, tree).first()]
    if rule.rank is some(rank) {
      is_missing = child.context.groups(rank) and not pinned.groups(rank)
      return if is_missing { @book.group_words(pinned.voice.mode) } else { none }
    }

    [:child(wrapped)] = rule_steps(rule.phrase, tree, pinned.voice) else return none
    tree = wrapped.tree
  }
}

// An outer rule may have pinned a node unspelled, where the list's own rule spells it.
fn Narrator.is_missing_spelling(self, child: Child) -> Bool {
  child.context.voice.is_spelled and @pinned.get(child.tree.number)?.voice.is_spelled == false
}

// The list then speaks all of that node's words as its own. There can be no summary among them,
// since its place wouldn't be spelled.
fn Narrator.add_spelled(edit self, edit parts: List<Part>, tree: Tree) {
  claim has_all(@ties, old @ties)

  var context = copy @pinned[tree.number]
  context.voice.is_spelled = true
  for step in @with_missing_groups(node_steps(@book, tree, context, edit @ties)) {
    match step {
      :token(_) | :grouping(_) => add_words(edit parts, step)
      :child(child) => @add_spelled(edit parts, child.tree)
    }
  }

  _ = @labeler.own_label(@book, tree, context.voice, edit @ties)  // for any ties on it
}

fn Narrator.read_child(edit self, tree: Tree, context: Context) -> List<Part> {
  claim if @pinned.is_empty() { content(result) == whole_reading(@book, tree, context) }
  claim if @pinned.is_empty() and place.is_numbered(tree) {
    are_true_of(summaries(result), @book, tree, context)
  }

  claim has_all(@ties, old @ties)
  claim if @pinned.is_empty() {
    every tie: List<Int> {
      if meets_tie(@book, tree, context, tie) { @ties.has(tie) }
    }
  }

  node = @read_tree(tree, context)
  node.into_child(tree, @labeler.own_label(@book, tree, context.voice, edit @ties))
}
