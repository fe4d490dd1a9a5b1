import ./helpers { expanded, said }

const calls: List<Text> = [
  `(fold ?xs...) => {xs folded}`,
  `(do ?xs...) => {xs}`,
  `(expr ?e) => {e}`,
  `(call ?f ?a ?b) => {f} of {a} and {b}`,
]

const short_label: List<Text> = ["summaries", `(call ?f _...) => call to {f}`]

test "a wrapped node that's no longer than its summary is spoken, even if it's folded" {
  call = "(call print a b)"
  expect said(calls + short_label, each("(fold {call})", "(fold (expr {call}))"))
    == "print of a and b."

  long_label: List<Text> = ["summaries", `(call ?f _...) => a call to the function {f}`]
  expect said(calls + long_label, "(fold (expr (expr (call print a (list 1 2 3)))))")
    == "print of a and list place 5."
}

test "a budget passes over a wrapper too" {
  tree = "(do (expr (call print a b)) (expr (call print c d)))"
  expect said(calls + short_label, tree, :within(8)) == "print of a and b, more place 1.6."
}

test "a wrapped node keeps its label and place, and its wrappers can be expanded" {
  tree = "(fold (expr (expr (call print a max_b))))"
  expect said(calls + short_label, tree) == "call to print place 4."
  expect expanded(calls + short_label, tree, each("2", "3", "4"), :all_but_folded)
    == "print of a and max b."
}

test "a wrapper whose label is too long is passed over" {
  rules = calls + ["summaries", "(expr _) => a b c d e f g h i j k l m"]
  expect said(rules + short_label, "(fold (expr (call print a b)))") == "print of a and b."
}

test "a ranked rule that says just one node is passed over, unless it's grouped" {
  rules = calls + [`(w ?e) rank 5 => {e}`, `(tight ?x) rank 6 => {x operand folded}`]
  expect said(rules + short_label, "(fold (w (call print a b)))") == "print of a and b."
  expect said(rules + short_label, "(tight (w (call print a b)))") == "w place 2."
}

test "a wrapper is passed over inside a node that the rules don't speak" {
  rules = calls + [`(skip _) => {}`, `(reach (fold (w ?e))) => {e}`, `(w ?e) => {e spelled}`]
  expect expanded(
    rules + short_label,
    "(skip (fold (expr (call print a b))))",
    "2",
    :all_but_folded,
  ) == "print of a and b."
  expect expanded(rules, "(reach (fold (w print)))", "2", :all_but_folded) == "p r i n t."
}

test "a node with a summary rule, or a word or a pause of its own, is still summarized" {
  rules: List<Text> =
    each([`(w ?e) => {e}`, "summaries", "(w _) => w"], [`(w ?e) => with {e}`], [`(w ?e) => {e},`])
  expect said(calls + rules + short_label, "(fold (w (call print a b)))") == "w place 2."
}
