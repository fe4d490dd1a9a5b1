; Rules for a small Python-like language. Copy this file, and change it to suit your ears.
budget 30
homophones to too two 2
homophones for four 4

; Statements
(def ?name (?params...) ?body...) => function {name} takes {params last "and"}: {body join "."}
(def ?name () ?body...) => function {name} takes nothing: {body join "."}
(for ?item ?items ?body...) => for each {item} in {items}: {body join "."}. end loop.
(while ?test ?body...) => while {test in condition}: {body join "."}. end loop.
(if ?test ?then) => if {test in condition}, {then}, end if.
(if ?test ?then ?else) => if {test in condition}, {then}; otherwise {else}, end if.
(return ?value) => return {value}
(set ?target ?value) => set {target} to {value}
(set ?target (+ ?target ?step)) => increase {target} by {step}
(set ?target (+ ?target 1)) => increment {target}

; Expressions. A higher rank binds tighter.
(name ?name) => {name}
(field ?owner ?field) rank 9 left => {owner operand} dot {field operand}
(call ?function) => call {function in default}
(call ?function ?args...) => {function in default} of {args in arguments last "and"},
(+ ?a ?b) rank 5 left => {a operand} plus {b operand}
(- ?a ?b) rank 5 left => {a operand} minus {b operand}
(* ?a ?b) rank 6 left => {a operand} times {b operand}
(not ?a) rank 3 right => not {a operand}

; What's spoken in this mode is tested for truth. Only and, or and not pass that on to their parts.
mode condition
(name ?name) => {name in value} is true
(field ?owner ?field) rank 9 left => {owner operand in default} dot {field operand in value} is true
(not (name ?name)) rank 3 => {name in value} is false
(and ?a ?b) rank 2 left => both {a operand} and {b operand}
(or ?a ?b) rank 1 left => either {a operand} or {b operand}
(and ?parts...) => and of {parts join "and"}, end and,
(or ?parts...) => or of {parts join "and"}, end or,
(and) => and of nothing
(or) => or of nothing
(== ?a ?b) rank 4 => {a operand in default} is {b operand in default}
(!= ?a ?b) rank 4 => {a operand in default} is not {b operand in default}
(< ?a ?b) rank 4 => {a operand in default} is below {b operand in default}
(<= ?a ?b) rank 4 => {a operand in default} is at most {b operand in default}
(> ?a ?b) rank 4 => {a operand in default} is above {b operand in default}
(>= ?a ?b) rank 4 => {a operand in default} is at least {b operand in default}

; A default rule would keep its parts in this mode, so each is repeated here to take them out of it.
; If you add a default rule, do the same.
(def ?name (?params...) ?body...) => function {name in value} takes {params in value last "and"}: {body in value join "."}
(def ?name () ?body...) => function {name in value} takes nothing: {body in value join "."}
(for ?item ?items ?body...) => for each {item in value} in {items in value}: {body in value join "."}. end loop.
(while ?test ?body...) => while {test}: {body in value join "."}. end loop.
(if ?test ?then) => if {test}, {then in value}, end if.
(if ?test ?then ?else) => if {test}, {then in value}; otherwise {else in value}, end if.
(return ?value) => return {value in value}
(set ?target ?value) => set {target in value} to {value in value}
(set ?target (+ ?target ?step)) => increase {target in value} by {step in value}
(set ?target (+ ?target 1)) => increment {target in value}
(+ ?a ?b) rank 5 left => {a operand in value} plus {b operand in value}
(- ?a ?b) rank 5 left => {a operand in value} minus {b operand in value}
(* ?a ?b) rank 6 left => {a operand in value} times {b operand in value}

; A plain reading would keep its parts in this mode too, so these speak any other list.
(?kind ?parts...) => {kind in value} of {parts in value join "and"}, end,
(?kind) => {kind in value} of nothing

mode arguments
(= ?keyword ?value) => {value} as {keyword}

mode overview
budget 20
(def ?name (?params...) ?body...) => function {name}, {params count "input" "inputs"}: {body folded in default}
(def ?name () ?body...) => function {name}: {body folded in default}

; A part of a condition that isn't itself tested for truth.
mode value
(and ?a ?b) rank 2 left => both {a operand} and {b operand}
(or ?a ?b) rank 1 left => either {a operand} or {b operand}
(== ?a ?b) rank 4 => {a operand in default} is {b operand in default}
(!= ?a ?b) rank 4 => {a operand in default} is not {b operand in default}
(< ?a ?b) rank 4 => {a operand in default} is below {b operand in default}
(<= ?a ?b) rank 4 => {a operand in default} is at most {b operand in default}
(> ?a ?b) rank 4 => {a operand in default} is above {b operand in default}
(>= ?a ?b) rank 4 => {a operand in default} is at least {b operand in default}

summaries
(for _ ?items _...) => loop over {items}
(while _...) => loop
(if _...) => choice
(set ?target _) => change {target}
(call ?function _...) => call {function}
(+ _ _) => sum
(* _ _) => product
(and _ _) => two conditions
(or _ _) => two alternatives
