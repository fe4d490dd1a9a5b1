; Rules for a small Python-like language. Copy this file, and change it to suit your ears.
budget 30
homophones to too two 2
homophones for four 4

; Statements
(def ?name (?params...) ?body...) => function {name} takes {params last "and"}: {body join "."}
(def ?name () ?body...) => function {name} takes nothing: {body join "."}
(for ?item ?items ?body...) => for each {item} in {items}: {body join "."}. end loop.
(while ?test ?body...) => while {test in condition}: {body join "."}. end loop.
(if ?test ?then) => if {test in condition}, {then}, end if.
(if ?test ?then ?else) => if {test in condition}, {then}; otherwise {else}, end if.
(return ?value) => return {value}
(set ?target ?value) => set {target} to {value}
(set ?target (+ ?target ?step)) => increase {target} by {step}
(set ?target (+ ?target 1)) => increment {target}

; Expressions. A higher rank binds tighter.
(name ?name) => {name}
(field ?owner ?field) rank 9 left => {owner operand} dot {field operand}
(call ?function) => call {function in default}
(call ?function ?args...) => {function in default} of {args in arguments last "and"},
(+ ?a ?b) rank 5 left => {a operand} plus {b operand}
(- ?a ?b) rank 5 left => {a operand} minus {b operand}
(* ?a ?b) rank 6 left => {a operand} times {b operand}
(not ?a) rank 3 right => not {a operand}

mode condition
(name ?name) => {name} is true
(not (name ?name)) rank 3 => {name} is false
(and ?a ?b) rank 2 left => both {a operand} and {b operand}
(or ?a ?b) rank 1 left => either {a operand} or {b operand}
(== ?a ?b) rank 4 => {a operand in default} is {b operand in default}
(< ?a ?b) rank 4 => {a operand in default} is below {b operand in default}
(> ?a ?b) rank 4 => {a operand in default} is above {b operand in default}
(field ?owner ?field) rank 9 left => {owner operand in default} dot {field operand} is true

mode arguments
(= ?keyword ?value) => {value} as {keyword}

mode overview
budget 20
(def ?name (?params...) ?body...) => function {name}, {params count "input" "inputs"}: {body folded in default}
(def ?name () ?body...) => function {name}: {body folded in default}

summaries
(for _ ?items _...) => loop over {items}
(while _...) => loop
(if _...) => choice
(set ?target _) => change {target}
(call ?function _...) => call {function}
(+ _ _) => sum
(* _ _) => product
(and _ _) => two conditions
(or _ _) => two alternatives
