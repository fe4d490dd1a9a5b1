import ./helpers { said }
import ./notation
import ./outline { Detail }
import ./rulebook

// A budget that every reading here fits in.
const roomy: Detail = :within(1000)

test "a rule can reorder its parts, and reach into them" {
  expect said([`(set (name ?n) ?value) => {value} goes into {n}`], "(set (name max_size) 3)", roomy)
    == "3 goes into max size."
}

test "rules apply inside a plain reading, and the other way round" {
  expect said([`(+ ?a ?b) => {a} plus {b}`], "(abs (+ (len s) 1))", roomy)
    == "abs of len of s, end len, plus 1, end abs."
}

test "the rest of a list is joined and counted" {
  rules: List<Text> = [`(list ?xs...) => {xs count "item" "items"}: {xs last "and"}`]
  expect said(rules, "(list)", roomy) == "0 items."
  expect said(rules, "(list a)", roomy) == "1 item: a."
  expect said(rules, "(list a b c)", roomy) == "3 items: a, b and c."
}

expect said(["nil => nothing at all"], "nil", roomy) == "nothing at all."
expect said([`(comment _) => {}`], "(comment hello)", roomy) == ""

test "a mode lasts for a subtree, until a rule switches it again" {
  rules: List<Text> = [
    `(if ?test ?then) => if {test in condition}, {then}`,
    `(call ?x) => call {x in default}`,
    `(name ?n) => {n}`,
    "mode condition ; a comment",
    `(name ?n) => {n} is true`,
  ]
  expect said(rules, "(if (both (name a) (call (name b))) (name c))", roomy)
    == "if both of a is true and call b, end both, c."
}

test "a summary rule words the label, unless that comes out too long" {
  rules: List<Text> = [`(do ?x) => do {x}`, "summaries", `(call ?f _...) => a call to {f}`]
  expect said(rules, "(do (call print a b c d))", :within(8)) == "do a call to print place 2."
  expect said(rules, "(do (call (pick a b c d e) x))", :within(9)) == "do call place 2."
}

test "two labels can quote one node in different modes" {
  rules: List<Text> = [
    `(do ?x) => {x folded}`,
    `(f ?x) => one two three four {x folded}`,
    "mode m",
    "a => other",
    "summaries",
    `(f (g ?x _...)) => outer {x in m}`,
    `(g ?x _...) => inner {x}`,
  ]
  expect said(rules, "(do (f (g a b c)))", roomy) == "outer other place 2."
  expect said(rules, "(f (g a b c))", roomy) == "one two three four inner a place 2."
}

test "a tie between summary rules is recorded too" {
  book = rulebook.parse("summaries\n(g a _) => left\n(g _ b) => right")
  ties =
    read_tree(book, notation.parse_trees("(f\n(g a b))")[0], Context.starting_in("default")).ties
  expect ties.keys() == [[2, 3]] and ties.values() == [2]
}
