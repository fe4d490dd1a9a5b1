// A rule, and the choice among the rules that match a node.
import ./pattern { Pattern }
import ./phrase
import ./tree { Tree }

// The rules of this mode apply in every other mode too.
pub const default_mode = "default"

pub data Rule { line: Int, mode: Text, pattern: Pattern, phrase: List<phrase.Item> }

// Returns the positions of the most specific rules that match, in the order they were written. The
// first one is used, and if there's more than one, they're tied.
pub fn best_rules(rules: [Rule], mode: Str, tree: Tree) -> List<Int> {
  var matching = List<Int>()
  for at, rule in rules {
    if rule.applies(mode, tree) { matching.push(at) }
  }

  narrowest = matching.filter(
    at => not matching.any(rival => rules[rival].pattern.is_narrower_than(rules[at].pattern))
  )
  in_this_mode = narrowest.filter(at => rules[at].mode == mode)
  if in_this_mode.is_empty() { narrowest } else { in_this_mode }
}

fn Rule.applies(self, mode: Str, tree: Tree) -> Bool {
  (@mode == mode or @mode == default_mode) and @pattern.matches(tree)
}
