// Reads a whole tree, by phrasing each of its nodes.
import ./outline { Part, Passage }
import ./phrasing { Child, Step }
import ./place { Place }
import ./pronounce
import ./rule { Rule, best_rules }
import ./rulebook { Rulebook }
import ./speech { Token, word_count }
import ./tree { Tree }

// A label can quote a part of its node, which may be of any size. Past this, it's no summary.
const max_label_words = 12

pub type Narrator {
  book: read Rulebook,

  // The lines of each set of rules that has tied, with the line of the first node that they tied
  // on.
  pub readonly ties: Map<List<Int>, Int> = Map(),
}

pub fn Narrator.new(book: Rulebook) -> Narrator { Narrator { book } }

// Returns the node's own words, with a passage for each subtree that's worth summarizing.
pub fn Narrator.read_tree(edit self, tree: Tree, mode: Str) -> List<Part> {
  var parts = List<Part>()
  for step in @steps(tree, mode) {
    match step {
      :token(token) => parts.push(:token(token))
      :child(child) => for part in @read_child(child) {
        parts.push(if child.is_folded { part.folded() } else { part })
      }
    }
  }

  parts
}

// Returns what a place stands for, when each of the trees starts in `mode`.
pub fn Narrator.read_place(edit self, trees: [Tree], mode: Str, wanted: Place) -> List<Part>? {
  path = try place.path_to(trees, wanted.node)
  var parts = @read_tree(path[path.size - 1], @mode_at_end(path, mode))
  if wanted.skipped > 0 and wanted.skipped >= parts.size { return none }
  parts.split_off(wanted.skipped)
}

// Returns the mode that the rules along a path give to its last node. If they don't speak that
// node, it gets the mode of the nearest one above it that they do.
fn Narrator.mode_at_end(edit self, path: [read Tree], first_mode: Str) -> Text {
  on_path = Set.of(path.map(tree => tree.number))
  var current = Child { tree: path[0], mode: first_mode }
  loop {
    steps = @steps(current.tree, current.mode)
    next = steps.first_where(step => step is :child(child) and on_path.has(child.tree.number))
    some(:child(below)) = next else return current.mode
    current = below
  }
}

fn Narrator.read_child(edit self, child: Child) -> List<Part> {
  parts = @read_tree(child.tree, child.mode)
  label = @own_label(child)

  // A wrapper that adds no words of its own is summarized as what it wraps.
  if label is none and parts is [:passage(_)] { return parts }
  Passage {
    place: Place { node: child.tree.number },
    label: label else plain_label(child.tree),
    parts,
  }.into_parts()
}

// Returns none if no rule gives the node a label, or if that label is too long.
fn Narrator.own_label(edit self, child: Child) -> List<Token>? {
  steps = try @apply_best(@book.summaries, child.tree, child.mode)
  var label = List<Token>()
  if @add_to_label(edit label, steps) { label } else { none }
}

// Returns false as soon as the label is too long.
fn Narrator.add_to_label(edit self, edit label: List<Token>, steps: [Step]) -> Bool {
  for step in steps {
    match step {
      :token(token) => {
        label.push(token)
        if word_count(label) > max_label_words { return false }
      }
      :child(child) => {
        if not @add_to_label(edit label, @steps(child.tree, child.mode)) { return false }
      }
    }
  }

  true
}

fn plain_label(tree: Tree) -> List<Token> {
  name = match tree.form {
    :leaf(:symbol(_)) => "name"
    :leaf(:string(_)) => "string"
    :list(_) => tree.kind() else "group"
  }

  pronounce.words(name).map(word => Token.word(word))
}

fn Narrator.steps(edit self, tree: Tree, mode: Str) -> List<Step> {
  from tree

  @apply_best(@book.rules, tree, mode) else phrasing.plain_steps(tree, mode)
}

// Phrases the node by the best of the rules, and records any tie. Returns none if no rule matches.
fn Narrator.apply_best(edit self, rules: [Rule], tree: Tree, mode: Str) -> List<Step>? {
  from tree

  best = best_rules(rules, mode, tree)
  winner = try best.first()
  if best.size > 1 {
    _ = @ties.get_or_insert(best.map(at => rules[at].line), tree.line)
  }

  phrasing.rule_steps(rules[winner].phrase, tree, mode)
}
