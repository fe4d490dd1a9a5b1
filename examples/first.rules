(set ?name ?value) => set {name} to {value}
(+ ?a ?b) => {a} plus {b}
