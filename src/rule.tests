import ./helpers { tree_of }
import ./rulebook

// Returns the winning rules as they were written.
fn best(lines: [Str], tree: Str, mode: Str = default_mode) -> List<Text> {
  book = rulebook.parse(lines.join("\n"))
  best_rules(book.rules, mode, tree_of(tree)).map(at => copy lines[book.rules[at].line - 1])
}

test "the most specific rule wins, wherever it's written" {
  var lines = ["_ => thing", "(+ _...) => sum", "(+ _ _) => pair", "(+ _ 1) => next"]
  lines.swap(each(0..4), 3)
  lines.swap(each(0..3), 2)
  lines.swap(each(0..2), 1)
  expect best(lines, "(+ n 1)") == ["(+ _ 1) => next"]
  expect best(lines, "(+ n 2)") == ["(+ _ _) => pair"]
  expect best(lines, "(+ n)") == ["(+ _...) => sum"]
  expect best(lines, "n") == ["_ => thing"]
}

test "rules tie when neither is narrower, until a third covers their overlap" {
  tied: List<Str> = ["(+ 0 _) => left", "(+ _ 0) => right"]
  expect best(tied + ["(+ _ _) => any"], "(+ 0 0)") == ["(+ 0 _) => left", "(+ _ 0) => right"]
  expect best(tied + ["(+ 0 0) => both"], "(+ 0 0)") == ["(+ 0 0) => both"]
  expect best(tied, "(+ 1 1)").is_empty()
}

expect best(["(f _) => one", `(f ?x) => {x}`], "(f a)").size == 2

test "a mode's own rule wins, unless a default rule has a narrower pattern" {
  lines = ["(f _ _) => any", "(f 0 _) => left", "(f 1 1) => ones", "mode m", "(f _ 1) => own"]
  expect best(lines, each("(f 2 1)", "(f 0 1)"), "m") == ["(f _ 1) => own"]
  expect best(lines, "(f 1 1)", "m") == ["(f 1 1) => ones"]
  expect best(lines, "(f 2 2)", "m") == ["(f _ _) => any"]
  expect best(lines, "(f 2 1)") == ["(f _ _) => any"]
}
