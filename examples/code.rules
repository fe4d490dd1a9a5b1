; Rules for a small Python-like language. Copy this file, and change it to suit your ears.
budget 30
homophones to too two 2
homophones for four 4

; Statements
(def ?name (?params...) ?body...) => function {name} takes {params last "and"}: {body join "."}
(def ?name () ?body...) => function {name} takes nothing: {body join "."}
(for ?item ?items ?body...) => for each {item} in {items}: {body join "."}. end loop.
(while ?test ?body...) => while {test in condition}: {body join "."}. end loop.
(if ?test ?then) => if {test in condition}, {then}, end if.
(if ?test ?then ?else) => if {test in condition}, {then}; otherwise {else}, end if.
(return ?value) => return {value}
(set ?target ?value) => set {target} to {value}
(set ?target (+ ?target ?step)) => increase {target} by {step}
(set ?target (+ ?target 1)) => increment {target}

; Expressions
(name ?name) => {name}
(field ?owner ?field) => {owner} dot {field}
(call ?function) => call {function in default}
(call ?function ?args...) => {function in default} of {args in arguments last "and"},
(+ ?a ?b) => {a} plus {b}
(- ?a ?b) => {a} minus {b}
(* ?a ?b) => {a} times {b}
(not ?a) => not {a}

mode condition
(name ?name) => {name} is true
(not (name ?name)) => {name} is false
(and ?a ?b) => both {a} and {b}
(or ?a ?b) => either {a} or {b}
(== ?a ?b) => {a in default} is {b in default}
(< ?a ?b) => {a in default} is below {b in default}
(> ?a ?b) => {a in default} is above {b in default}
(field ?owner ?field) => {owner in default} dot {field} is true

mode arguments
(= ?keyword ?value) => {value} as {keyword}

mode overview
budget 20
(def ?name (?params...) ?body...) => function {name}, {params count "input" "inputs"}: {body folded in default}
(def ?name () ?body...) => function {name}: {body folded in default}

summaries
(for _ ?items _...) => loop over {items}
(while _...) => loop
(if _...) => choice
(set ?target _) => change {target}
(call ?function _...) => call {function}
(+ _ _) => sum
(* _ _) => product
(and _ _) => two conditions
(or _ _) => two alternatives
