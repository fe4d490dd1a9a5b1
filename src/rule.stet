// A rule, and the choice among the rules that match a node.
import ./pattern { Pattern }
import ./phrase
import ./tree { Tree }

// The rules of this mode apply in every other mode too.
pub const default_mode = "default"

pub data Rule { line: Int, mode: Text, pattern: Pattern, phrase: List<phrase.Item> }

// Returns the positions of the most specific rules that match, in the order they were written. The
// first one is used, and if there's more than one, they're tied.
pub fn best_rules(rules: [Rule], mode: Str, tree: Tree) -> List<Int> {
  // No rule is chosen that doesn't apply, or that a narrower one beats.
  claim every at in result {
    0 <= at < rules.size and is_unbeaten(rules[at], rules, mode, tree)
  }

  // No tie is hidden: an unbeaten rule is only left out in favor of the mode's own rules.
  claim every at in 0..rules.size {
    if is_unbeaten(rules[at], rules, mode, tree) and not result.has(at) {
      rules[at].mode != mode
        and result.size > 0
        and every other in result { rules[other].mode == mode }
    }
  }

  var matching = List<Int>()
  for at, rule in rules {
    invariant every i in matching { 0 <= i < at and rules[i].applies(mode, tree) }
    invariant every i in 0..at {
      if rules[i].applies(mode, tree) { matching.has(i) }
    }

    if rule.applies(mode, tree) { matching.push(at) }
  }

  narrowest = matching.filter(
    at => not matching.any(rival => rules[rival].pattern.is_narrower_than(rules[at].pattern))
  )
  in_this_mode = narrowest.filter(at => rules[at].mode == mode)
  if in_this_mode.is_empty() { narrowest } else { in_this_mode }
}

fn Rule.applies(self, mode: Str, tree: Tree) -> Bool {
  (@mode == mode or @mode == default_mode) and @pattern.matches(tree)
}

spec fn is_unbeaten(rule: Rule, rules: [Rule], mode: Str, tree: Tree) -> Bool {
  rule.applies(mode, tree) and every rival in rules {
    not (rival.applies(mode, tree) and rival.pattern.is_narrower_than(rule.pattern))
  }
}
