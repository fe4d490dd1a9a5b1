// What the rules say that a tree should sound like, with no summaries or budgets. Only claims use
// this module.
part proofs/meaning

import ./grouping
import ./outline { Summary }
import ./pattern
import ./phrase { Item }
import ./phrasing { Child, Context, Step, Voice, children, plain_steps, rule_steps, slot_nodes }
import ./place { is_numbered, uses_in }
import ./rank { Rank }
import ./rule { Rule, winners }
import ./rulebook { Rulebook }
import ./speech { Token }
import ./tree { Tree }

// How a node is phrased: by the first of the rules that win, or plainly if there are none.
pub spec fn unranked_steps(book: Rulebook, tree: Tree, voice: Voice) -> [Step] {
  opaque

  claim are_inside(result, tree)
  claim phrasing.are_unranked(result)
  claim every node in children(result) { tree.has_node(node) }

  proof tree.items_are_smaller()

  if winners(book.rules, voice.mode, tree).first() is some(winner) {
    phrase = book.rules[winner].phrase
    if not (rule_steps(phrase, tree, voice) returns _) { return [] }
    rule_steps(phrase, tree, voice)
  } else {
    if not (plain_steps(tree, voice) returns _) { return [] }
    plain_steps(tree, voice)
  }
}

// A node has the rank of the rule that speaks it.
pub spec fn rank_of(book: Rulebook, tree: Tree, mode: Str) -> Rank? {
  book.rules[try winners(book.rules, mode, tree).first()].rank
}

// The node's phrasing once its rank has been applied.
pub spec fn steps_of(book: Rulebook, tree: Tree, context: Context) -> [Step] {
  opaque

  claim are_inside(result, tree)
  claim children(result) == children(unranked_steps(book, tree, context.voice))

  steps = unranked_steps(book, tree, context.voice)
  grouping.ranked(steps, rank_of(book, tree, context.voice.mode), context, book)
}

// The node's own words and pauses, with the whole reading of each part in its place.
pub spec fn whole_reading(book: Rulebook, tree: Tree, context: Context) -> [Token] {
  decreases (tree.node_count(), 1, 0)

  steps_reading(book, tree, steps_of(book, tree, context))
}

pub spec fn steps_reading(book: Rulebook, tree: Tree, steps: [Step]) -> [Token] {
  require are_inside(steps, tree)
  decreases (tree.node_count(), 0, steps.size)

  last = steps.last() else return []
  steps_reading(book, tree, steps[..steps.size - 1]) + match last {
    :token(token) => [token]
    :grouping(tokens) => tokens
    :child(child) => whole_reading(book, child.tree, child.context)
  }
}

pub spec fn are_inside(steps: [Step], tree: Tree) -> Bool {
  every step in steps {
    if step is :child(child) { child.tree.node_count() < tree.node_count() }
  }
}

// Returns whether the rules on these lines tie on the phrase or the label of the node, or of one
// that it speaks.
pub spec fn meets_tie(book: Rulebook, tree: Tree, context: Context, rule_lines: [Int]) -> Bool {
  decreases tree.node_count()

  is_tie(book.rules, tree, context.voice.mode, rule_lines)
    or is_tie(book.summaries, tree, context.voice.mode, rule_lines)
    or any step in steps_of(book, tree, context) {
      step is :child(child) and meets_tie(book, child.tree, child.context, rule_lines)
    }
}

pub spec fn is_tie(rules: [Rule], tree: Tree, mode: Str, rule_lines: [Int]) -> Bool {
  best = winners(rules, mode, tree)
  best.size > 1 and rule_lines == best.map(at => rules[at].line)
}

// The node with this number and the context that it's spoken in, or none if the rules don't speak
// it.
pub spec fn spoken_at(book: Rulebook, tree: Tree, context: Context, number: Int) -> Child? {
  decreases tree.node_count()

  if tree.number == number { return Child { tree, context } }
  some(:child(child)) =
    steps_of(book, tree, context).first_where(step => leads_to(step, number)) else return none
  spoken_at(book, child.tree, child.context, number)
}

// All that's spoken inside a spelled node is spelled, however deep and whatever its mode. Nothing
// else is, if no rule asks for it.
pub proof fn spelling_is_inherited(book: Rulebook, tree: Tree, context: Context, number: Int) {
  require context.voice.is_spelled
    or every rule in book.rules { not phrasing.asks_to_spell(rule.phrase) }
  decreases tree.node_count()

  claim if spoken_at(book, tree, context, number) is some(node) {
    node.context.voice.is_spelled == context.voice.is_spelled
  }

  steps_inherit_spelling(book, tree, context)
  if steps_of(book, tree, context).first_where(step => leads_to(step, number))
      is some(:child(child)) {
    spelling_is_inherited(book, child.tree, child.context, number)
  }
}

pub spec fn leads_to(step: Step, number: Int) -> Bool {
  step is :child(child) and uses_in(child.tree, number) > 0
}

// The same, among trees that each start in `mode`.
pub spec fn spoken_among(book: Rulebook, trees: [Tree], mode: Str, number: Int) -> Child? {
  spoken_at(book, try place.tree_with(trees, number), Context.starting_in(mode), number)
}

// All that the node says is one other node, and no rule gives it a label.
pub spec fn is_bare_wrapper(book: Rulebook, tree: Tree, context: Context) -> Bool {
  steps_of(book, tree, context) is [:child(_)]
    and winners(book.summaries, context.voice.mode, tree).is_empty()
}

// Each summary has the number of a node that's spoken, and hides just that node's whole reading.
// That node is never a bare wrapper.
pub spec fn are_true_of(
  summaries: [Summary],
  book: Rulebook,
  tree: Tree,
  context: Context,
) -> Bool {
  every summary in summaries {
    not summary.place.is_more()
      and spoken_at(book, tree, context, summary.place.node) is some(node)
      and summary.hidden == whole_reading(book, node.tree, node.context)
      and not is_bare_wrapper(book, node.tree, node.context)
  }
}
