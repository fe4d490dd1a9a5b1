// A rule, and the choice among the rules that match a node.
import ./pattern { Pattern }
import ./phrase
import ./tree { Tree }

pub data Rule { line: Int, pattern: Pattern, phrase: List<phrase.Item> }

// Returns the positions of the most specific rules that match, in the order they were written. The
// first one is used, and if there's more than one, they're tied.
pub fn best_rules(rules: [Rule], tree: Tree) -> List<Int> {
  var matching = List<Int>()
  for at, rule in rules {
    if rule.pattern.matches(tree) { matching.push(at) }
  }

  matching.filter(
    at => not matching.any(rival => rules[rival].pattern.is_narrower_than(rules[at].pattern))
  )
}
