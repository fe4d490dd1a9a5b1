import json
import ./helpers { tree_of }

fn pattern_of(source: Str) -> Pattern { Pattern.new(tree_of(source)) }

fn is_match(pattern: Str, tree: Str) -> Bool { pattern_of(pattern).matches(tree_of(tree)) }

test "a pattern matches its own shape and no other" {
  expect is_match("(+ ?a (num 1))", "(+ (f x) (num 1))")
  expect not is_match("(+ ?a (num 1))", each("(+ x (num 2))", "(+ x)", "(+ x (num 1) y)", "+"))
  expect is_match(`"x"`, `"x"`) and not is_match("x", `"x"`)
}

test "the rest of a list may be empty" {
  expect is_match(each("(f _ ?more...)", "(f _ _...)"), each("(f a)", "(f a b c)"))
  expect not is_match("(f _ ?more...)", "(f)")
}

test "a repeated variable asks for the same code" {
  expect is_match("(set ?x (+ ?x 1))", "(set (at a i)\n(+ (at a i) 1))")
  expect not is_match("(set ?x (+ ?x 1))", "(set (at a i) (+ (at a j) 1))")
}

test "operators and escaped symbols stand for themselves" {
  expect is_match(`(?? ? \_ \?x \... \)`, `(?? ? _ ?x ... \)`)
  expect not is_match(each(`(\_)`, `(\?x)`, "(??)", `(\...)`), "(a)")
}

// Writes a name as README.md says to.
fn pattern_for(name: Str) -> Text {
  (_, rest) = unicode.split_prefix_where(name, c => c == '\\')
  is_variable = rest.char_list() is ['?', first, ..] and unicode.is_letter(first)
  needs_escape = rest == "_" or is_variable or rest.starts_with("[") or rest.ends_with("...")
  if needs_escape { "\\{name}" } else { name }
}

// Returns every name that's up to two backslashes and then up to three of these pieces.
fn awkward_names() -> List<Text> {
  pieces = ["", `\`, "_", "?", "x", "1", "[", ".", "..."]
  var names = Set<Text>()
  for start in ["", `\`, `\\`] {
    for a in pieces {
      for b in pieces {
        for c in pieces { names.add("{start}{a}{b}{c}") }
      }
    }
  }

  names.keys().filter(name => not name.is_empty())
}

test "each awkward name has a pattern that matches it and no other, alone or in a list" {
  names = awkward_names()
  lists = names.map(name => tree_of("({name})"))
  for name in names {
    alone = pattern_of(pattern_for(name))
    in_list = pattern_of("({pattern_for(name)})")
    matched = lists.filter(list => alone.matches(list.items()[0]) or in_list.matches(list))
    expect matched.map(list => copy list.items()[0].form) == [:leaf(:symbol(name))]
    expect alone.matches(matched[0].items()[0]) and in_list.matches(matched[0])
  }
}

test "any name that a tree can have has a pattern for just that name" (text: Text) {
  written = each("", `\`, `\\`, "?", `\?`) + text + each("", "...")
  :leaf(:symbol(name)) = tree_of("[{json.encode(written)}]").items()[0].form else return

  // The space keeps a name's first character from being taken for a byte order mark.
  expect pattern_of(" {pattern_for(name)}").shape == :leaf(:symbol(name))
}

test "variables find their nodes" {
  tree = tree_of("(call (name\nf)\na\nb)")
  pattern = pattern_of("(call (name ?f) ?args...)")
  expect pattern.matches(tree)
  expect pattern.variables.map(variable => variable.nodes_in(tree).map(node => node.line))
    == [[2], [3, 4]]
}

test "a pattern that makes no sense is refused" {
  source = each("?x", "?x...", "(f ?a... b)", "(f ...)", "(f a...)", "(f ?a ?a...)", "((?a...) ?a)")
  expect pattern_of(source) fails Mistake { line: 1, .. }
}

fn is_narrower(a: Str, b: Str) -> Bool { pattern_of(a).is_narrower_than(pattern_of(b)) }

expect is_narrower("(+ ?a 1)", "(+ ?a ?b)") and is_narrower("(+ ?a ?a)", "(+ ?a ?b)")
expect is_narrower("(+ 1 1)", "(+ ?a ?a)") and is_narrower("(f ?a)", "(f ?a ?more...)")
expect not is_narrower("(+ ?a 1)", "(+ 1 ?b)") and not is_narrower("(f ?a)", "(f _)")

// Returns every list of up to two of the items, with each of the endings.
fn small_lists(items: [Str], endings: [Str]) -> List<Text> {
  var lists = List<Text>()
  for ending in endings {
    lists.push("({ending})")
    for a in items {
      lists.push("({a} {ending})")
      for b in items { lists.push("({a} {b} {ending})") }
    }
  }

  lists
}

test "among small patterns, narrower means exactly that fewer trees match" {
  parts = ["a", "_", "?x", "?y", "()", "(a)", "(?x)", "(_)", "(_...)", "(?x _...)"]
  patterns = (small_lists(parts, ["", "_..."]) + ["_", "a"]).map(source => pattern_of(source))
  nodes = ["a", "b", "()", "(a)", "(b)", "(a a)", "(a b)", "(b a)", "(b b)"]
  trees = (small_lists(nodes, ["", "b"]) + ["a", "b"]).map(source => tree_of(source))
  matched = patterns.map(pattern => trees.map(tree => pattern.matches(tree)))
  for i, a in patterns {
    for j, b in patterns {
      var only_a = false, only_b = false
      for at in 0..trees.size {
        if matched[i][at] and not matched[j][at] { only_a = true }
        if matched[j][at] and not matched[i][at] { only_b = true }
      }

      expect a.is_narrower_than(b) == (only_b and not only_a)
    }
  }
}
