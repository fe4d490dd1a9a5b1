import ./notation
import ./rulebook
import ./speech

fn said(rules: Str, tree: Str, budget: outline.Budget = 1000) -> Text {
  book = rulebook.parse(rules)
  parts = read_tree(book, notation.read_trees(tree)[0], Context { mode: "default" }).parts
  speech.render(outline.spoken(outline.show(parts, Place { node: 1 }, :within(budget))))
}

test "a rule can reorder its parts, and reach into them" {
  expect said(`(set (name ?n) ?value) => {value} goes into {n}`, "(set (name max_size) 3)")
    == "3 goes into max size."
}

test "rules apply inside a plain reading, and the other way round" {
  expect said(`(+ ?a ?b) => {a} plus {b}`, "(abs (+ (len s) 1))")
    == "abs of len of s, end len, plus 1, end abs."
}

test "the rest of a list is joined and counted" {
  rules = `(list ?xs...) => {xs count "item" "items"}: {xs last "and"}`
  expect said(rules, "(list)") == "0 items."
  expect said(rules, "(list a)") == "1 item: a."
  expect said(rules, "(list a b c)") == "3 items: a, b and c."
}

expect said("nil => nothing at all", "nil") == "nothing at all."
expect said(`(comment _) => {}`, "(comment hello)") == ""

test "a mode lasts for a subtree, until a rule switches it again" {
  rules = [
    `(if ?test ?then) => if {test in condition}, {then}`,
    `(call ?x) => call {x in default}`,
    `(name ?n) => {n}`,
    "mode condition ; a comment",
    `(name ?n) => {n} is true`,
  ].join("\n")
  expect said(rules, "(if (both (name a) (call (name b))) (name c))")
    == "if both of a is true and call b, end both, c."
}

test "a summary rule words the label, unless that comes out too long" {
  rules = [`(do ?x) => do {x}`, "summaries", `(call ?f _...) => a call to {f}`].join("\n")
  expect said(rules, "(do (call print a b c d))", 8) == "do a call to print place 2."
  expect said(rules, "(do (call (pick a b c d e) x))", 9) == "do call place 2."
}

test "two labels can quote one node in different modes" {
  rules = [
    `(do ?x) => {x folded}`,
    `(f ?x) => one two three four {x folded}`,
    "mode m",
    "a => other",
    "summaries",
    `(f (g ?x _...)) => outer {x in m}`,
    `(g ?x _...) => inner {x}`,
  ].join("\n")
  expect said(rules, "(do (f (g a b c)))") == "outer other place 2."
  expect said(rules, "(f (g a b c))") == "one two three four inner a place 2."
}

test "a tie between summary rules is recorded too" {
  book = rulebook.parse("summaries\n(g a _) => left\n(g _ b) => right")
  ties = read_tree(book, notation.read_trees("(f\n(g a b))")[0], Context { mode: "default" }).ties
  expect ties.keys() == [[2, 3]] and ties.values() == [2]
}
