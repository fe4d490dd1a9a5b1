import ./helpers { expanded, heard, said }

const arithmetic: List<Text> = [
  `(+ ?a ?b) rank 5 left => {a operand} plus {b operand}`,
  `(- ?a ?b) rank 5 left => {a operand} minus {b operand}`,
  `(* ?a ?b) rank 6 left => {a operand} times {b operand}`,
  `(expr ?e) => {e}`,
]

test "an operand is grouped if its rank is lower" {
  expect said(arithmetic, "(* (+ a b) c)") == "open a plus b close times c."
  expect said(arithmetic, "(+ a (* b c))") == "a plus b times c."
}

test "an operand of equal rank is grouped, unless its side is spared" {
  rules = arithmetic + [
    `(pow ?a ?b) rank 8 right => {a operand} to the {b operand}`,
    `(lt ?a ?b) rank 4 => {a operand} is below {b operand}`,
  ]
  expect said(rules, "(- (- a b) c)") == "a minus b minus c."
  expect said(rules, "(- a (+ b c))") == "a minus open b plus c close."
  expect said(rules, "(pow (pow a b) (pow c d))") == "open a to the b close to the c to the d."
  expect said(rules, "(lt (lt a b) (lt c d))")
    == "open a is below b close is below open c is below d close."
}

test "a lone operand is both first and last" {
  expect said(
    arithmetic + ["(not ?a) rank 3 {each("left", "right")} => not \{a operand}"],
    "(not (not a))",
  ) == "not not a."
  expect said(arithmetic + [`(not ?a) rank 3 => not {a operand}`], "(not (not a))")
    == "not open not a close."
}

test "first and last go by the order in which the operands are spoken" {
  rules = arithmetic + [
    `(or ?xs...) rank 1 left => {xs operand join "or"}`,
    `(and ?xs...) rank 2 left => {xs join "and" operand}`,
    `(sub ?a ?b) rank 5 left => {b operand} taken from {a operand}`,
    `(f ?a ?b ?xs...) rank 5 left => {a} then {xs operand} {b operand}`,
  ]
  expect said(rules, `["and", ["and", "a", "b"], ["or", "c", "d"], ["and", "e", "f"]]`)
    == "a and b and open c or d close and open e and f close."
  expect said(rules, "(or (and a b) c)") == "a and b or c."
  expect said(rules, "(sub (sub a b) (sub c d))")
    == "d taken from c taken from open b taken from a close."
  expect said(rules, "(f a (+ b c))") == "a then b plus c."
  expect said(rules, "(f a (+ b c) d)") == "a then d open b plus c close."
}

test "a node with no rank, or in an ordinary slot, is never grouped" {
  rules = arithmetic + [`(at ?a ?i) rank 9 left => {a operand} at {i}, end index`]
  expect said(rules, "(at (+ a b) (+ i 1))") == "open a plus b close at i plus 1, end index."
  expect said(rules, "(* (max (+ a b) c) d)") == "max of a plus b and c, end max, times d."
}

test "a leaf can be grouped, and so can a node that says nothing" {
  expect said(arithmetic + ["tau rank 6 => 2 times pi"], "(* r tau)")
    == "r times open 2 times pi close."
  expect said(arithmetic + [`(skip _) rank 1 => {}`], "(* a (skip b))") == "a times open close."
}

test "only an unranked rule that says just one node is a wrapper" {
  expect said(arithmetic, "(* (expr (expr (+ a b))) c)") == "open a plus b close times c."
  expect said(arithmetic + [`(w ?e ?xs...) => {xs} {} {e}`], "(* (w (+ a b)) c)")
    == "open a plus b close times c."
  expect said(arithmetic + [`(w ?xs...) => {xs join ""}`], "(* (w (+ a b) d) c)")
    == "a plus b d times c."
  expect said(arithmetic + [`(await ?e) => await {e}`], "(* (await (+ a b)) c)")
    == "await a plus b times c."
  expect said(arithmetic + [`(w ?e) => {e},`], "(* (w (+ a b)) c)") == "a plus b, times c."
  expect said(arithmetic + [`(w ?e) rank 9 => {e}`], "(* (w (+ a b)) c)") == "a plus b times c."
}

test "a node has the rank of the rule that speaks it in its mode" {
  rules = arithmetic
    + [`(boxed ?e) => {e in closed}`, "mode closed", `(+ ?a ?b) => sum of {a} and {b}, end sum,`]
  expect said(rules, "(* (boxed (+ a b)) c)") == "sum of a and b, end sum, times c."
  expect said(rules, "(* a (boxed (* b c)))") == "a times open b times c close."
}

test "a group's words count toward the budget, and its summary hides them" {
  rules = arithmetic + ["summaries", "(+ _ _) => sum"]
  expect said(rules, "(* (+ a b) c)", :within(6)) == "sum place 2, times c."
  expect said(rules, "(* (expr (+ a b)) c)", :within(6)) == "sum place 3, times c."
  expect said(rules, "(* (+ a b) (* c d))", :within(10))
    == "open a plus b close times star place 3."
}

test "expanding a grouped node speaks its group, across more places if need be" {
  expect expanded(arithmetic, "(* (expr (+ a b)) c)", each("2", "3"), :within(5))
    == "open a plus b close."
  expect expanded(arithmetic, "(* (+ a_b c) d)", "2", :within(5)) == "open a, more place 2.2."
  expect expanded(arithmetic, "(* (+ a_b c) d)", "2.2", :within(5)) == "b plus c close."
}

test "a label speaks the grouping inside a part that it quotes, and none around it" {
  rules = arithmetic + [
    `(show ?x ?y) rank 9 => show {x operand} in large letters on {y}`,
    `(do ?x) => do {x folded}`,
    "summaries",
    `(show ?x _) => {x}`,
  ]
  expect said(rules, "(do (show (* (+ a b) c) the_big_screen))")
    == "do open a plus b close times c place 2."

  // This label quotes the sum first, and not as an operand.
  expect said(rules + [`(* ?x _) => {x}`], "(do (show (* (+ a b) c) the_big_screen))")
    == "do open a plus b close times c place 2."
}

test "a grouped node has the words of its own mode, or else the default mode's" {
  modes: List<Text> = [
    `(brief ?e) => {e in terse}`,
    `(boxed ?e) => {e in closed}`,
    "mode terse",
    `grouping "in" "out"`,
    "mode closed",
  ]
  rules = arithmetic + [`grouping "the quantity" "; end quantity," ; mine`] + modes
  expect said(rules, "(* (expr (expr (+ a b))) c)")
    == "the quantity a plus b; end quantity, times c."
  expect said(rules, "(* (brief (+ a b)) c)") == "in a plus b out times c."
  expect said(rules, each("(* a (boxed (* b c)))", "(brief (* a (boxed (* b c))))"))
    == "a times the quantity b times c; end quantity."
  expect said(arithmetic + modes, "(* (boxed (+ a b)) c)") == "open a plus b close times c."
}

const decrease: List<Text> = arithmetic + [
  `(set ?t (- ?t ?step)) => decrease {t} by {step}`,
  `(set ?t (- ?t (w ?step))) => decrease {t} by {step in terse}`,
  `(w ?e) => {e}`,
  "mode terse",
  `grouping "in" "out"`,
  "summaries",
  "(+ _ _) => sum",
]

test "a list that's reached into speaks a group that only its own rule needs" {
  tree = "(set n (- n (+ first_part last_part)))"
  expect said(decrease, tree) == "decrease n by first part plus last part."
  expect expanded(decrease, tree, "2", :within(7)) == "n minus open sum place 3, close."
  expect expanded(decrease, tree, "3") == "first part plus last part."
}

test "that group goes around any wrappers, whichever rule speaks them" {
  (wrapper, line) =
    each(("expr", "n minus open sum place 4, close."), ("w", "n minus in sum place 4, out."))
  tree = "(set n (- n ({wrapper} (+ first_part last_part))))"
  expect expanded(decrease, tree, "2", :within(7)) == line
  expect expanded(decrease, tree, each("3", "4")) == "first part plus last part."
}

test "a group that the outer rule needs is heard once, and belongs to the operand" {
  rules = arithmetic + [`(scale (_ ?a ?b)) rank 7 => {a operand} by {b operand}`]
  (kind, word) = each(("+", "plus"), ("*", "times"))
  tree = "(scale ({kind} (+ a b) c))"
  expect expanded(rules, tree, "2") == "open a plus b close {word} c."
  expect expanded(rules, tree, "2", :within(5)) == "plus place 3, {word} c."
  expect expanded(rules, tree, "3") == "open a plus b close."
}

test "a dropped node has its own groups" {
  rules = arithmetic + [`(comment _) => {}`]
  expect expanded(rules, "(comment (* (+ a b) c))", "2") == "open a plus b close times c."
  expect expanded(rules, "(comment (* (+ a b) c))", "3") == "open a plus b close."
}

test "grouping words can make a label too long, but hide no tie in what it quotes" {
  rules = arithmetic + [
    `(do ?x) => do {x folded}`,
    "(f _) => a reading that is longer than its summary",
    "z => one",
    "z => other",
    `grouping "a long way to open it" "a long way to close it"`,
    "summaries",
    `(f ?x) => {x}`,
  ]
  spoken = heard(rules, "(do (f (* (+ a b) z)))")
  expect spoken.lines == ["do f place 2."]
  expect spoken.warnings.map(warning => copy warning.message)
    == ["the rules on lines 7 and 8 tie. The first is used."]
}
