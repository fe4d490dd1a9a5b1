// Tests the words that the command says for plain readings, and for signs in names and strings.
import server/scenarios { CommandResult, run_command, write_file }
import ../main { with_tool }

test "a node with no rule gets a plain reading" with scenarios {
  with_tool(() => {
    expect run_command("speak rules -", input: `(max a (- 1)) ["pass"] (1 "hi") ()`)
      == CommandResult {
        stdout: """
          max of a and minus of 1, end minus, end max.
          pass of nothing.
          group of 1 and quote hi unquote, end group.
          group of nothing.

          """,
      }
  })
}

test "a string's hyphens are spoken, even between letters" with scenarios {
  with_tool(() => {
    write_file("rules", `(re ?p) => pattern {p}`)
    write_file("trees", `(re "^[A-Za-z_]") (re "utf-8") (re "it's a well-known fact")`)
    expect run_command("speak rules trees") == CommandResult {
      stdout: """
        pattern quote caret open bracket A minus Za minus z underscore close bracket unquote.
        pattern quote utf minus 8 unquote.
        pattern quote it's a well minus known fact unquote.

        """,
    }
  })
}

test "in a name, a kind or a phrase, a hyphen or an underscore is just a break" with scenarios {
  with_tool(() => {
    rules = [
      `(get ?xs...) => look-up {xs join "and_then"}`,
      `(all ?xs...) => {xs count "sub-item" "sub_items"} {xs last "and-last"}`,
    ]
    trees = [
      `(get content_type "content_type" max-age "max-age")`,
      `(set-header "a_b")`,
      `["get", "content-type", "a b-c"]`,
      "(all (all a) b)",
    ]
    write_file("rules", rules.join("\n"))
    expect run_command("speak rules -", input: trees.join("\n")) == CommandResult {
      stdout: """
        look up content type and then quote content underscore type unquote and then max age and then quote max minus age unquote.
        set header of quote a underscore b unquote, end set header.
        look up content type and then quote a b minus c unquote.
        2 sub items 1 sub item a and last b.

        """,
    }
  })
}

test "a pattern that begins with a backslash matches that name" with scenarios {
  with_tool(() => {
    rules = [
      `(\= ?a ?b) => {a} differs from {b}`,
      `(= ?a ?b) => {a} equals {b}`,
      `(\frac ?a ?b) => {a} over {b}`,
    ]
    write_file("rules", rules.join("\n"))
    expect run_command("speak rules -", input: `(= x y) (\= x y) (\frac 1 2) (frac 1 2)`)
      == CommandResult {
        stdout: "x equals y.\nx differs from y.\n1 over 2.\nfrac of 1 and 2, end frac.\n",
      }
  })
}

test "a backslash only escapes what would mean something else in a pattern" with scenarios {
  with_tool(() => {
    rules = [
      `(\_ ?a) => blank {a}`,
      `(\\_ ?a) => escaped blank {a}`,
      `(\?x ?a) => query {a}`,
      `(\... ?a) => spread {a}`,
      `\[] => empty list`,
      `(\\ ?a ?b) => {a} without {b}`,
      `(\ ?a ?b) => {a} into {b}`,
      `(\?1 ?a) => first {a}`,
    ]
    write_file("rules", rules.join("\n"))
    write_file("trees", `(_ 1) (\_ 2) (?x 3) (... []) (\\ a b) (\ a b) (\?1 4)`)
    expect run_command("speak rules trees") == CommandResult {
      stdout: """
        blank 1.
        escaped blank 2.
        query 3.
        spread empty list.
        a without b.
        a into b.
        first 4.

        """,
    }
  })
}

test "an escaped rest, a JSON pattern, a late semicolon and a leading digit" with scenarios {
  with_tool(() => {
    rules = [`(f \?xs...) => just that name`, "[] => nothing there", `(g ?a) => gee {a} ; note`]
    write_file("rules", rules.join("\n"))
    write_file("trees", "(f ?xs...)\n(f a)\n(h () [])\n(g a)\n(1+ n)\n")
    expect run_command("speak rules trees") == CommandResult {
      stdout: """
        just that name.
        f of a, end f.
        h of nothing there and open bracket close bracket, end h.
        gee a; note.
        group of 1 plus and n, end group.

        """,
    }
  })
}
