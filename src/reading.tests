import ./helpers { tree_of }
import ./rulebook
import ./speech

fn said(rules: Str, tree: Str) -> Text {
  book = rulebook.parse(rules)
  var narrator = Narrator.new(book)
  speech.render(outline.spoken(outline.open_all(narrator.read_tree(tree_of(tree), "default"))))
}

test "a rule can reorder its parts, and reach into them" {
  expect said(`(set (name ?n) ?value) => {value} goes into {n}`, "(set (name max_size) 3)")
    == "3 goes into max size."
}

test "rules apply inside a plain reading, and the other way round" {
  expect said(`(+ ?a ?b) => {a} plus {b}`, "(abs (+ (len s) 1))")
    == "abs of len of s, end len, plus 1, end abs."
}

test "the rest of a list is joined and counted" {
  rules = `(list ?xs...) => {xs count "item" "items"}: {xs last "and"}`
  expect said(rules, "(list)") == "0 items."
  expect said(rules, "(list a)") == "1 item: a."
  expect said(rules, "(list a b c)") == "3 items: a, b and c."
}

expect said("nil => nothing at all", "nil") == "nothing at all."
expect said(`(comment _) => {}`, "(comment hello)") == ""

test "a mode lasts for a subtree, until a rule switches it again" {
  rules = [
    `(if ?test ?then) => if {test in condition}, {then}`,
    `(call ?x) => call {x in default}`,
    `(name ?n) => {n}`,
    "mode condition ; a comment",
    `(name ?n) => {n} is true`,
  ].join("\n")
  expect said(rules, "(if (both (name a) (call (name b))) (name c))")
    == "if both of a is true and call b, end both, c."
}
