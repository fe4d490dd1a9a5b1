// Tests expanding a node that the rules drop, or only reach into.
import server/scenarios { CommandResult, run_command, write_file }
import ../main { with_tool }

test "a summary keeps its meaning inside a node that the rules don't speak" with scenarios {
  with_tool(() => {
    rules = [
      `(comment _) => {}`,
      `(twice ?x ?x) => twice {x}`,
      `(def (body ?x)) => function {x in test}`,
      `(if ?x) => if {x in test}`,
      `(body ?x) => body {x in default}`,
      "mode test",
      `(v ?x) => {x} is true`,
    ]
    write_file("rules", rules.join("\n"))
    inner = "(all (v a) (v b))"
    (tree, outer, word, place) = each(
      ("(comment (if {inner}))", 2, "if", 3),
      ("(twice (if {inner}) (if {inner}))", 3, "if", 5),
      ("(def (body {inner}))", 2, "body", 3),
    )
    write_file("trees", tree)
    words = "all of a is true and b is true, end all."
    expect run_command("expand rules trees {outer} -b 5").stdout == "{word} all place {place}.\n"
    expect run_command("expand rules trees {place}").stdout == "{words}\n"
    expect run_command("expand rules trees {outer} --full").stdout == "{word} {words}\n"
  })
}

test "a dropped node keeps its parent's spelling, through a change of mode" with scenarios {
  with_tool(() => {
    rules = [
      `(comment _) => {}`,
      `(say ?x) => {x spelled}`,
      `(if ?x) => if {x in test}`,
      "mode test",
      `(v ?x) => {x} is true`,
    ]
    write_file("rules", rules.join("\n"))
    write_file("trees", "(say (comment (if (v ok))))\n")
    expect run_command("expand rules trees 4") == CommandResult { stdout: "o k is true.\n" }
  })
}

test "a part that only a reached-into list's own rule spells isn't folded" with scenarios {
  with_tool(() => {
    write_file("rules", "(def (say ?x)) => define \{x}\n(say ?x) => say \{x spelled folded}\n")
    write_file("trees", "(def (say (g aB cd)))\n")
    expect run_command("expand rules trees 2")
      == CommandResult { stdout: "say g of a cap B and c d, end g.\n" }
  })
}

test "a group that only a reached-into list needs has the outer rule's mode" with scenarios {
  with_tool(() => {
    rules = [
      `(+ ?a ?b) rank 5 left => {a operand} plus {b operand}`,
      `(- ?a ?b) rank 5 left => {a operand} minus {b operand}`,
      `(set ?t (- ?t ?step)) => decrease {t} by {step in terse}`,
      `(expr ?e) => {e}`,
      "mode terse",
      `grouping "in" "out"`,
      "b => bee",
    ]
    write_file("rules", rules.join("\n"))
    write_file("trees", "(set b (- b (expr (+ a b))))\n")
    expect run_command("expand rules trees 2 --full")
      == CommandResult { stdout: "b minus in a plus bee out.\n" }
  })
}
