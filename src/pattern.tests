import ./helpers { tree_of }

fn pattern_of(source: Str) -> Pattern { Pattern.new(tree_of(source)) }

fn is_match(pattern: Str, tree: Str) -> Bool { pattern_of(pattern).matches(tree_of(tree)) }

test "a pattern matches its own shape and no other" {
  expect is_match("(+ ?a (num 1))", "(+ (f x) (num 1))")
  expect not is_match("(+ ?a (num 1))", each("(+ x (num 2))", "(+ x)", "(+ x (num 1) y)", "+"))
  expect is_match(`"x"`, `"x"`) and not is_match("x", `"x"`)
}

test "the rest of a list may be empty" {
  expect is_match(each("(f _ ?more...)", "(f _ _...)"), each("(f a)", "(f a b c)"))
  expect not is_match("(f _ ?more...)", "(f)")
}

test "a repeated variable asks for the same code" {
  expect is_match("(set ?x (+ ?x 1))", "(set (at a i)\n(+ (at a i) 1))")
  expect not is_match("(set ?x (+ ?x 1))", "(set (at a i) (+ (at a j) 1))")
}

test "operators and escaped symbols stand for themselves" {
  expect is_match(`(?? ? \_ \?x \... \)`, `(?? ? _ ?x ... \)`)
  expect not is_match(each(`(\_)`, `(\?x)`, "(??)", `(\...)`), "(a)")
}

test "variables find their nodes" {
  tree = tree_of("(call (name\nf)\na\nb)")
  pattern = pattern_of("(call (name ?f) ?args...)")
  expect pattern.matches(tree)
  expect pattern.variables.map(variable => variable.nodes_in(tree).map(node => node.line))
    == [[2], [3, 4]]
}

test "a pattern that makes no sense is refused" {
  source = each("?x", "?x...", "(f ?a... b)", "(f ...)", "(f a...)", "(f ?a ?a...)", "((?a...) ?a)")
  expect pattern_of(source) fails Mistake { line: 1, .. }
}
