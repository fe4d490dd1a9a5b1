// These tests run the real main on a simulated machine.
import server/scenarios { CommandResult, run_command, start_command, write_file }

// Runs a scene on a machine that has an empty file called rules.
pub fn with_tool(scene: fn()) {
  scenarios.run(main, autostart: false, files: [("rules", "")], scene)
}

pub fn refusal(message: Str) -> CommandResult {
  CommandResult { exit_code: 2, stderr: "error: {message}\n" }
}

test "a node with no rule gets a plain reading" with scenarios {
  with_tool(() => {
    expect run_command("speak rules -", input: `(max a (- 1)) ["pass"] (1 "hi") ()`)
      == CommandResult {
        stdout: """
          max of a and minus of 1, end minus, end max.
          pass of nothing.
          group of 1 and quote hi unquote, end group.
          group of nothing.

          """,
      }
  })
}

test "trees that can't be read are refused before anything is spoken" with scenarios {
  with_tool(() => {
    expect run_command("speak rules missing") == refusal("missing: no such file or folder")
    expect run_command("speak rules -", input: [0xff])
      == refusal("standard input: the text isn't UTF-8")
    expect run_command("speak rules -", input: "(a)\n(b")
      == refusal("standard input, line 2: a list is never closed")
  })
}

test "a mistake in the rules is refused" with scenarios {
  with_tool(() => {
    write_file("rules", `(f _) => {x}`)
    expect run_command("speak rules -") == refusal("rules, line 1: the pattern has no variable x")
  })
}

test "the command line chooses the first mode" with scenarios {
  with_tool(() => {
    write_file("rules", "mode overview\n(def _...) => a function")
    expect run_command("speak rules - -m overview", input: "(def f)").stdout == "a function.\n"
    expect run_command("speak rules - -m brief")
      == refusal("rules has no mode brief. It has default, overview")
  })
}

test "a string's hyphens are spoken, even between letters" with scenarios {
  with_tool(() => {
    write_file("rules", `(re ?p) => pattern {p}`)
    write_file("trees", `(re "^[A-Za-z_]") (re "utf-8") (re "it's a well-known fact")`)
    expect run_command("speak rules trees") == CommandResult {
      stdout: """
        pattern quote caret open bracket A minus Za minus z underscore close bracket unquote.
        pattern quote utf minus 8 unquote.
        pattern quote it's a well minus known fact unquote.

        """,
    }
  })
}

test "in a name, a kind or a phrase, a hyphen or an underscore is just a break" with scenarios {
  with_tool(() => {
    rules = [
      `(get ?xs...) => look-up {xs join "and_then"}`,
      `(all ?xs...) => {xs count "sub-item" "sub_items"} {xs last "and-last"}`,
    ]
    trees = [
      `(get content_type "content_type" max-age "max-age")`,
      `(set-header "a_b")`,
      `["get", "content-type", "a b-c"]`,
      "(all (all a) b)",
    ]
    write_file("rules", rules.join("\n"))
    expect run_command("speak rules -", input: trees.join("\n")) == CommandResult {
      stdout: """
        look up content type and then quote content underscore type unquote and then max age and then quote max minus age unquote.
        set header of quote a underscore b unquote, end set header.
        look up content type and then quote a b minus c unquote.
        2 sub items 1 sub item a and last b.

        """,
    }
  })
}

test "a budget among the summaries is refused" with scenarios {
  with_tool(() => {
    write_file("rules", "mode overview\n(f ?x) => eff \{x}\nsummaries\n(g _...) => gee\nbudget 6\n")
    write_file("trees", "(f (g a b c))\n")
    expect run_command(each("speak rules trees", "expand rules trees 1", "check rules trees"))
      == refusal("rules, line 5: a budget belongs under a mode, not among the summaries")
  })
}

test "spelled is refused twice in a slot, or with count" with scenarios {
  with_tool(() => {
    write_file("rules", "; names\n(say ?s) => say \{s spelled spelled}\n")
    expect run_command("speak rules -", input: "(say a)")
      == refusal("rules, line 2: spelled is given twice for s")

    write_file("rules", `(use ?names...) => use {names spelled count "name" "names"}`)
    expect run_command("speak rules -", input: "(use a)")
      == refusal("rules, line 1: count needs a pair of braces to itself")
  })
}

test "a pattern that begins with a backslash matches that name" with scenarios {
  with_tool(() => {
    rules = [
      `(\= ?a ?b) => {a} differs from {b}`,
      `(= ?a ?b) => {a} equals {b}`,
      `(\frac ?a ?b) => {a} over {b}`,
    ]
    write_file("rules", rules.join("\n"))
    expect run_command("speak rules -", input: `(= x y) (\= x y) (\frac 1 2) (frac 1 2)`)
      == CommandResult {
        stdout: "x equals y.\nx differs from y.\n1 over 2.\nfrac of 1 and 2, end frac.\n",
      }
  })
}

test "a backslash only escapes what would mean something else in a pattern" with scenarios {
  with_tool(() => {
    rules = [
      `(\_ ?a) => blank {a}`,
      `(\\_ ?a) => escaped blank {a}`,
      `(\?x ?a) => query {a}`,
      `(\... ?a) => spread {a}`,
      `\[] => empty list`,
      `(\\ ?a ?b) => {a} without {b}`,
      `(\ ?a ?b) => {a} into {b}`,
      `(\?1 ?a) => first {a}`,
    ]
    write_file("rules", rules.join("\n"))
    write_file("trees", `(_ 1) (\_ 2) (?x 3) (... []) (\\ a b) (\ a b) (\?1 4)`)
    expect run_command("speak rules trees") == CommandResult {
      stdout: """
        blank 1.
        escaped blank 2.
        query 3.
        spread empty list.
        a without b.
        a into b.
        first 4.

        """,
    }
  })
}

test "a reader that goes away ends the tool with 141" with scenarios {
  with_tool(() => {
    write_file("trees", each("(a b)", "(a b) (A b)"))
    process = start_command(each("speak rules trees", "expand rules trees 1", "check rules trees"))
    process.close_output()
    expect process.wait_for_exit(1m) == 141
  })
}
