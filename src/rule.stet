// A rule, and the choice among the rules that match a node.
part proofs/rule

import ./pattern { Pattern }
import ./phrase
import ./rank { Rank }
import ./tree { Tree }

// The rules of this mode apply in every other mode too.
pub const default_mode = "default"

pub type Rule {
  pub readonly line: Int,
  pub readonly mode: Text,
  pub readonly pattern: Pattern,
  pub readonly rank: Rank?,
  pub readonly phrase: List<phrase.Item>,
}
  claim phrase.has_separate_slots(@phrase)

pub fn Rule.new(line: Int, mode: Str, take pattern: Pattern, rank: Rank?, text: Str) -> Rule {
  items = phrase.parse(text, pattern.variables)
  if rank is none and items.any(item => item is :slot(slot) and slot.is_operand) {
    fail phrase.BadPhrase { message: "only a rule with a rank can have an operand" }
  }

  Rule { line, mode, pattern, rank, phrase: items }
}

// Returns the positions of the most specific rules that match, in the order they were written. The
// first one is used, and if there's more than one, they're tied.
pub fn best_rules(rules: [Rule], mode: Str, tree: Tree) -> List<Int> {
  claim result == winners(rules, mode, tree)

  // No rule is chosen that doesn't apply, or that a narrower one beats.
  claim every at in result {
    0 <= at < rules.size and is_unbeaten(rules[at], rules, mode, tree)
  }

  // No tie is hidden: an unbeaten rule is only left out in favor of the mode's own rules.
  claim every at in 0..rules.size {
    if is_unbeaten(rules[at], rules, mode, tree) and not result.has(at) {
      rules[at].mode != mode
        and result.size > 0
        and every other in result { rules[other].mode == mode }
    }
  }

  // A default rule is never kept beside the mode's own.
  claim every a in result {
    every b in result { rules[a].mode == rules[b].mode }
  }

  var matching = List<Int>()
  for at, rule in rules {
    invariant is_rising(matching)
    invariant every i in matching { 0 <= i < at and rules[i].applies(mode, tree) }
    invariant every i in 0..at {
      if rules[i].applies(mode, tree) { matching.has(i) }
    }

    if rule.applies(mode, tree) { matching.push(at) }
  }

  narrowest = matching.filter(
    at => not matching.any(rival => rules[rival].pattern.is_narrower_than(rules[at].pattern))
  )
  in_this_mode = narrowest.filter(at => rules[at].mode == mode)
  best = if in_this_mode.is_empty() { narrowest } else { in_this_mode }
  prove every at in 0..rules.size {
    narrowest.has(at) == is_unbeaten(rules[at], rules, mode, tree)
  }

  prove every at in 0..rules.size { best.has(at) == wins(rules[at], rules, mode, tree) }
  prove is_rising(narrowest)
  prove is_rising(best)
  proof same_if_rising(best, winners(rules, mode, tree))
  best
}

fn Rule.applies(self, mode: Str, tree: Tree) -> Bool {
  (@mode == mode or @mode == default_mode) and @pattern.matches(tree)
}

// The positions of the rules that win, in the order they were written.
pub spec fn winners(rules: [Rule], mode: Str, tree: Tree) -> [Int] {
  opaque

  claim every at in result { 0 <= at < rules.size and rules[at].pattern.matches(tree) }
  claim every at in 0..rules.size { result.has(at) == wins(rules[at], rules, mode, tree) }
  claim is_rising(result)

  range_list(0, rules.size).filter(at => wins(rules[at], rules, mode, tree))
}

spec fn wins(rule: Rule, rules: [Rule], mode: Str, tree: Tree) -> Bool {
  is_unbeaten(rule, rules, mode, tree)
    and (rule.mode == mode or every own in rules {
      not (own.mode == mode and is_unbeaten(own, rules, mode, tree))
    })
}

spec fn is_unbeaten(rule: Rule, rules: [Rule], mode: Str, tree: Tree) -> Bool {
  (rule.mode == mode or rule.mode == default_mode)
    and rule.pattern.matches(tree)
    and every rival in rules {
      not ((rival.mode == mode or rival.mode == default_mode)
        and rival.pattern.matches(tree)
        and rival.pattern.is_narrower_than(rule.pattern))
    }
}

spec fn is_rising(numbers: [Int]) -> Bool {
  every j in 0..numbers.size {
    every i in 0..j { numbers[i] < numbers[j] }
  }
}
