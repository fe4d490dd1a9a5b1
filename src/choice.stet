// Chooses the rule for a node and fills it in, keeping a record of each tie that it meets.
import ./grouping
import ./meaning { is_tie, steps_of }
import ./phrasing { Context, Step, plain_steps, rule_steps }
import ./rule { Rule, best_rules }
import ./rulebook { Rulebook }
import ./tree { Tree }

// The lines of each set of rules that has tied, with the line of the first node that they tied on.
pub type Ties = Map<List<Int>, Int>

pub spec fn has_all(ties: Ties, earlier: Ties) -> Bool {
  every rule_lines: List<Int> {
    if earlier.has(rule_lines) { ties.has(rule_lines) }
  }
}

pub fn add_ties(edit ties: Ties, later: Ties) {
  claim has_all(ties, old ties) and has_all(ties, later)

  for rule_lines, line in later { _ = ties.get_or_insert(rule_lines, line) }
}

// Returns how a node is phrased, by its rule or else plainly.
pub fn node_steps(book: Rulebook, tree: Tree, context: Context, edit ties: Ties) -> List<Step> {
  from tree

  claim result == steps_of(book, tree, context)

  winner = choose(book.rules, tree, context.voice.mode, edit ties)
    else return plain_steps(tree, context.voice)
  rule = book.rules[winner]
  steps = rule_steps(rule.phrase, tree, context.voice)
  grouping.apply_rank(steps, rule.rank, context, book)
}

// Returns the position of the best of the rules, or none if no rule matches.
pub fn choose(rules: [Rule], tree: Tree, mode: Str, edit ties: Ties) -> Int? {
  // It records this node's tie, and no other.
  claim every tie: List<Int> {
    ties.has(tie) == ((old ties).has(tie) or is_tie(rules, tree, mode, tie))
  }

  best = best_rules(rules, mode, tree)
  winner = try best.first()
  if best.size > 1 {
    _ = ties.get_or_insert(best.map(at => rules[at].line), tree.line)
  }

  winner
}
