// Reads a node that the rules don't speak, because one of them drops it or only reaches into it.
//
// A place number doesn't say where it was heard, so a node can have only one context. But if a rule
// reaches into a list, then both that rule and the list's own give contexts to what's inside it.
// The outer one wins, and the list itself adds any group or spelling that only its own rule needs.
import ./assembly { NodeReading, Reading, add_child, add_words }
import ./choice { Ties, node_steps }
import ./grouping
import ./label { Labeler }
import ./outline { Part }
import ./phrase { GroupWords }
import ./phrasing { Child, Context, Step, Voice, rule_steps }
import ./place
import ./rule { best_rules }
import ./rulebook { Rulebook }
import ./tree { Tree }

// Reads the last node of a path, which begins at a tree that starts in this mode.
pub fn read_last(book: Rulebook, path: [read Tree], first_mode: Str) -> Reading {
  var reader = UnspokenReader { book }
  reader.pin_all(path, first_mode)

  tree = path[path.size - 1]
  context = reader.pinned[tree.number]
  parts = reader.read_node(tree, context).parts
  reader.note_label_ties(tree, context.voice)
  Reading { parts, ties: reader.ties }
}

type UnspokenReader {
  book: read Rulebook,
  ties: Ties = Map(),
  labeler: Labeler = Labeler.new(),

  // The context of each node by its number, whatever the phrase that speaks it says.
  pinned: Map<Int, Context> = Map(),
}

// Pins the nodes of a path, and all that its last one speaks.
fn UnspokenReader.pin_all(edit self, path: [read Tree], first_mode: Str) {
  var needed = Set.of(path.map(tree => tree.number))
  place.add_numbers(edit needed, path[path.size - 1])

  // A node that nothing above it speaks has its parent's voice.
  var inherited = Context.starting_in(first_mode)
  for tree in path {
    @pin(tree, inherited, needed)
    inherited = Context { voice: @pinned[tree.number].voice }
  }
}

// Pins the contexts of a node and of all that it speaks, apart from those that already have one.
fn UnspokenReader.pin(edit self, tree: Tree, context: Context, needed: Set<Int>) {
  if @pinned.has(tree.number) or not needed.has(tree.number) { return }
  @pinned[tree.number] = context
  for step in node_steps(@book, tree, context, edit @ties) {
    if step is :child(child) { @pin(child.tree, child.context, needed) }
  }
}

fn UnspokenReader.read_node(edit self, tree: Tree, context: Context) -> NodeReading {
  var parts = List<Part>()
  is_wrapper = @add_node(edit parts, tree, context, is_adding_spelling: false)
  NodeReading { parts, is_wrapper }
}

// Adds a node's parts, and returns whether it's a wrapper.
fn UnspokenReader.add_node(
  edit self,
  edit parts: List<Part>,
  tree: Tree,
  context: Context,
  is_adding_spelling: Bool,
) -> Bool {
  steps = @steps(tree, context)
  is_wrapper = steps is [:child(_)]
  for step in take steps {
    :child(child) = step else {
      add_words(edit parts, step)
      continue
    }

    // If a child is pinned unspelled where the list's own rule spells it, the list speaks all of
    // its words as its own. There can be no summary among them, since its place wouldn't be
    // spelled.
    var pinned = copy @pinned[child.tree.number]
    if is_adding_spelling or (child.context.voice.is_spelled and not pinned.voice.is_spelled) {
      pinned.voice.is_spelled = true
      _ = @add_node(edit parts, child.tree, pinned, is_adding_spelling: true)
      @note_label_ties(child.tree, pinned.voice)
    } else {
      add_child(edit parts, @read_child(child.tree, pinned), child.is_folded)
    }
  }

  is_wrapper
}

fn UnspokenReader.read_child(edit self, tree: Tree, context: Context) -> List<Part> {
  node = @read_node(tree, context)
  node.into_child(tree, @labeler.own_label(@book, tree, context.voice, edit @ties))
}

// A tie on a label is reported even if the node can't be summarized here.
fn UnspokenReader.note_label_ties(edit self, tree: Tree, voice: Voice) {
  _ = @labeler.own_label(@book, tree, voice, edit @ties)
}

// A pinned operand may not group itself where the list's own rule needs it to. The list then speaks
// that group around it.
fn UnspokenReader.steps(edit self, tree: Tree, context: Context) -> List<Step> {
  from tree

  own = node_steps(@book, tree, context, edit @ties)
  var steps = List<Step>()
  steps.reserve(own.size)
  for step in take own {
    if step is :child(child) and @missing_group(child) is some(words) {
      steps.append(grouping.enclose([step], words))
    } else {
      steps.push(step)
    }
  }

  steps
}

fn UnspokenReader.missing_group(self, child: Child) -> GroupWords? {
  // A wrapper's own rule needs no group, so that's left to the list with the operand slot.
  if not child.is_in_operand_slot { return none }

  var tree: read Tree = child.tree
  loop {
    pinned = @pinned[tree.number]
    rule = @book.rules[try best_rules(@book.rules, pinned.voice.mode, tree).first()]
    if rule.rank is some(rank) {
      is_missing = child.context.groups(rank) and not pinned.groups(rank)
      return if is_missing { @book.group_words(pinned.voice.mode) } else { none }
    }

    [:child(wrapped)] = rule_steps(rule.phrase, tree, pinned.voice) else return none
    tree = wrapped.tree
  }
}
