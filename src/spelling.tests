import ./helpers { expanded, heard, said }

const say: List<Text> = [`(say ?x) => say {x spelled}`]

test "only the slot that says so is spelled" {
  rules = say + [`(def ?name ?value) => define {name spelled} as {value}`]
  expect said(rules, "(def maxA_1 old_age)") == "define m a x cap A underscore 1 as old age."
  expect said(rules, `["def", "max-age", 30]`) == "define m a x minus a g e as 30."
}

test "strings, accents and other alphabets are spelled" {
  expect said(say, `(say "It's a-b")`) == "say quote cap I t apostrophe s space a minus b unquote."
  expect said(say, `(say "")`) == "say empty string."
  expect said(say, "(say Éte\u{301})") == "say cap É t e\u{301}."
  expect said(say, "(say Δx)") == "say cap Δ x."
}

test "spelling reaches through plain readings, rules and modes, but a name keeps its own rule" {
  rules = say + [
    `(show ?x ?y) => show {x spelled} beside {y}`,
    "strlen => string length",
    `(not ?x) => not {x in test}`,
    "mode test",
    `(flag ?f) => {f} is set`,
  ]
  expect said(rules, "(show (max strlen (not (flag ok))) ok)")
    == "show max of string length and not o k is set, end max, beside ok."
}

test "counts, joining words and grouping words aren't spelled" {
  rules = say + [
    `(use ?names...) => use {names last "and then" spelled}`,
    `(size ?xs...) => {xs count "item" "items"}`,
    `(+ ?a ?b) rank 5 left => {a operand} plus {b operand}`,
    `(* ?a ?b) rank 6 left => {a spelled operand} times {b operand}`,
    `(expr ?e) => {e spelled}`,
  ]
  expect said(rules, "(use os x12 3.14)") == "use o s, x 1 2 and then 3 dot 1 4."
  expect said(rules, "(say (size a b c d e f g h i j))") == "say 10 items."
  expect said(rules, "(* (+ dx 10) dy)") == "open d x plus 1 0 close times dy."
  expect said(rules, "(* a (expr (+ dx 10)))") == "a times open d x plus 1 0 close."
}

test "a kind is only spelled if a slot speaks it" {
  expect said(say, "(say (maxOf ab))") == "say max Of of a b, end max Of."
  expect said(say + [`(?f ?x) => {f} on {x}`], "(say (abs ab))") == "say a b s on a b."
}

test "spelled words count toward the budget, and are spelled when their place is expanded" {
  expect said(say, "(say maxAge)", :within(5)) == "say name place 3."
  expect expanded(say, "(say maxAge)", "3") == "m a x cap A g e."
  expect expanded(say, "(say maxAge)", "3", :within(5)) == "m a, more place 3.2."
  expect expanded(say, "(say maxAge)", "3.2", :within(5)) == "x cap A g e."
}

test "a label spells a part if its own slot says so, or its node is spelled" {
  rules = say + [
    `(do ?x) => {x folded}`,
    "summaries",
    `(call ?f _...) => call to {f}`,
    `(set ?name _...) => change {name spelled}`,
  ]
  expect said(rules, "(do (set dX a b))") == "change d cap X place 2."
  expect expanded(rules, "(do (set dX a b))", "2") == "set of d X and a and b, end set."
  expect said(rules, "(say (do (call abs a b)))") == "say call to a b s place 3."
  expect said(rules, "(say (do (call abcdefghijk a b)))") == "say call place 3."
}

test "a node that's dropped or reached into is spelled if the rules above it say so" {
  rules = say + [`(comment _) => {}`, `(def (body ?x ?y)) => {x spelled} {y}`]
  expect expanded(rules, "(say (comment (f ab)))", "3") == "f of a b, end f."
  expect expanded(rules, "(def (body ab cd))", "2") == "body of a b and cd, end body."
  expect expanded(rules, "(comment (say ab))", "2") == "say a b."
}

test "spelling can make a label too long, but hides no tie in what it quotes" {
  rules = say + [
    `(do ?x) => do {x folded}`,
    "(f _ _) => a reading that is longer than its summary",
    "z => one",
    "z => other",
    "summaries",
    `(f ?name ?x) => {name spelled} {x}`,
  ]
  spoken = heard(rules, "(do (f internationalization z))")
  expect spoken.lines == ["do f place 2."]
  expect spoken.warnings.map(warning => copy warning.message)
    == ["the rules on lines 4 and 5 tie. The first is used."]
}

test "a list that's reached into spells what only its own rule spells, with no summary" {
  rules = say + [`(def (say ?x)) => define {x}`]
  tree = "(def (say (f maxAge)))"
  expect said(rules, tree) == "define f of max Age, end f."
  expect expanded(rules, tree, "3") == "f of max Age, end f."
  expect expanded(rules, tree, "2") == "say f of m a x cap A g e, end f."
  expect expanded(rules, tree, "2", :within(8)) == "say f of m a, more place 2.5."
  expect expanded(rules, tree, "2.5", :within(8)) == "x cap A g e, end f."
}
