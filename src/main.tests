// These tests run the real main on a simulated machine.
import random
import server/scenarios { CommandResult, run_command, start_command, write_file }

// Runs a scene on a machine that has an empty file called rules.
pub fn with_tool(scene: fn()) {
  scenarios.run(main, autostart: false, files: [("rules", "")], scene)
}

pub fn refusal(message: Str) -> CommandResult {
  CommandResult { exit_code: 2, stderr: "error: {message}\n" }
}

test "a node with no rule gets a plain reading" with scenarios {
  with_tool(() => {
    expect run_command("speak rules -", input: `(max a (- 1)) ["pass"] (1 "hi") ()`)
      == CommandResult {
        stdout: """
          max of a and minus of 1, end minus, end max.
          pass of nothing.
          group of 1 and quote hi unquote, end group.
          group of nothing.

          """,
      }
  })
}

test "trees that can't be read are refused before anything is spoken" with scenarios {
  with_tool(() => {
    expect run_command("speak rules missing") == refusal("missing: no such file or folder")
    expect run_command("speak rules -", input: [0xff])
      == refusal("standard input: the text isn't UTF-8")
    expect run_command("speak rules -", input: "(a)\n(b")
      == refusal("standard input, line 2: a list is never closed")
  })
}

test "a mistake in the rules is refused" with scenarios {
  with_tool(() => {
    write_file("rules", `(f _) => {x}`)
    expect run_command("speak rules -") == refusal("rules, line 1: the pattern has no variable x")
  })
}

test "the command line chooses the first mode" with scenarios {
  with_tool(() => {
    write_file("rules", "mode overview\n(def _...) => a function")
    expect run_command("speak rules - -m overview", input: "(def f)").stdout == "a function.\n"
    expect run_command("speak rules - -m brief")
      == refusal("rules has no mode brief. It has default, overview")
  })
}

test "a string's hyphens are spoken, even between letters" with scenarios {
  with_tool(() => {
    write_file("rules", `(re ?p) => pattern {p}`)
    write_file("trees", `(re "^[A-Za-z_]") (re "utf-8") (re "it's a well-known fact")`)
    expect run_command("speak rules trees") == CommandResult {
      stdout: """
        pattern quote caret open bracket A minus Za minus z underscore close bracket unquote.
        pattern quote utf minus 8 unquote.
        pattern quote it's a well minus known fact unquote.

        """,
    }
  })
}

test "in a name, a kind or a phrase, a hyphen or an underscore is just a break" with scenarios {
  with_tool(() => {
    rules = [
      `(get ?xs...) => look-up {xs join "and_then"}`,
      `(all ?xs...) => {xs count "sub-item" "sub_items"} {xs last "and-last"}`,
    ]
    trees = [
      `(get content_type "content_type" max-age "max-age")`,
      `(set-header "a_b")`,
      `["get", "content-type", "a b-c"]`,
      "(all (all a) b)",
    ]
    write_file("rules", rules.join("\n"))
    expect run_command("speak rules -", input: trees.join("\n")) == CommandResult {
      stdout: """
        look up content type and then quote content underscore type unquote and then max age and then quote max minus age unquote.
        set header of quote a underscore b unquote, end set header.
        look up content type and then quote a b minus c unquote.
        2 sub items 1 sub item a and last b.

        """,
    }
  })
}

test "a carriage return ends a comment, a setting or a phrase, but not a string" with scenarios {
  with_tool(() => {
    write_file("trees", "; c\r(a b)\r(c d)\r")
    expect run_command("speak rules trees").stdout == "a of b, end a.\nc of d, end c.\n"
    expect run_command("check rules trees").stdout == "0 warnings for 2 trees.\n"

    write_file("rules", "; mine\rbudget 20\r(a ?x) => one \{x}\r(c ?x) => two \{x}\r")
    write_file("trees", "; c\r(a b) ; first\r(c \"x\ry\")\r")
    expect run_command("speak rules trees")
      == CommandResult { stdout: "one b.\ntwo quote x carriage return y unquote.\n" }
  })
}

test "each kind of line ending counts as one line in a warning" with scenarios {
  with_tool(() => {
    write_file("rules", "; mine\r\n(+ 0 _) => zero\r(+ _ 0) => zero\n")
    write_file("trees", "; c\r(+ 0 1)\r\n\r(+ 0 0)\n")
    expect run_command("check rules trees") == CommandResult {
      exit_code: 1,
      stdout: """
        2 warnings for 2 trees.
        warning: trees, line 4: the rules on lines 2 and 3 tie. The first is used.
        warning: trees, line 4: tree 2 sounds the same as tree 1, on line 2.

        """,
    }
  })
}

// Between them, these have a line break and a comment wherever one can stand.
const rule_lines: List<Text> = [
  "; mine",
  "",
  "budget 12 ; words",
  "homophones to 2",
  "(+ ; a sum",
  `0 ?x) => left; {x in other}`,
  `["+",`,
  `"_", 0] => right`,
  "summaries",
  "(g _...) => gee",
  "mode other",
  "0 => nothing",
]

const tree_lines: List<Text> = [
  `; a comment with ( and "`,
  "(+ 0 0); a tie",
  "",
  "",
  "(f",
  `(g "a; b" c d ; the last`,
  "))",
  "[ ; JSON",
  `"h" ; its kind`,
  ", ; and then",
  "2 ; the last",
  "]",
  "(h to)",
  "name",
]

// Returns the lines, often with one left out or a mistake put in.
fn draw_lines(edit rng: random.Rng, lines: [Text]) -> List<Text> {
  mistakes: List<Text> = [")", "(", "[1", "[1,", `"\q"`, "mode", `x => {x`]
  at = rng.below(lines.size)
  match rng.below(4) {
    0 => lines[..at] + lines[at + 1..]
    1 => lines[..at] + [copy mistakes[rng.below(mistakes.size)]] + lines[at..]
    else => lines
  }
}

fn with_endings(edit rng: random.Rng, lines: [Text], endings: [Text]) -> Text {
  var text = ""
  for line in lines {
    text.add(line)
    ending = endings[rng.below(endings.size)]

    // A line feed would merge with the ending of the line before.
    text.add(if text.ends_with("\r") and ending == "\n" { "\r\n" } else { ending })
  }

  text
}

test "how lines end changes nothing that's heard or told" (seed: u32) with scenarios {
  with_tool(() => {
    var rng = random.new(seed)
    rules = draw_lines(edit rng, rule_lines)
    trees = draw_lines(edit rng, tree_lines)
    styles: List<List<Text>> = [["\n"], ["\r"], ["\r\n"], ["\n", "\r", "\r\n"]]
    results = styles.map(endings => {
      write_file("rules", with_endings(edit rng, rules, endings))
      write_file("trees", with_endings(edit rng, trees, endings))
      ["speak rules trees", "expand rules trees 2", "check rules trees"].map(
        command => run_command(command)
      )
    })

    for other in results[1..] { expect other == results[0] }
  })
}

test "a budget among the summaries is refused" with scenarios {
  with_tool(() => {
    write_file("rules", "mode overview\n(f ?x) => eff \{x}\nsummaries\n(g _...) => gee\nbudget 6\n")
    write_file("trees", "(f (g a b c))\n")
    expect run_command(each("speak rules trees", "expand rules trees 1", "check rules trees"))
      == refusal("rules, line 5: a budget belongs under a mode, not among the summaries")
  })
}

test "spelled is refused twice in a slot, or with count" with scenarios {
  with_tool(() => {
    write_file("rules", "; names\n(say ?s) => say \{s spelled spelled}\n")
    expect run_command("speak rules -", input: "(say a)")
      == refusal("rules, line 2: spelled is given twice for s")

    write_file("rules", `(use ?names...) => use {names spelled count "name" "names"}`)
    expect run_command("speak rules -", input: "(use a)")
      == refusal("rules, line 1: count needs a pair of braces to itself")
  })
}

test "a pattern that begins with a backslash matches that name" with scenarios {
  with_tool(() => {
    rules = [
      `(\= ?a ?b) => {a} differs from {b}`,
      `(= ?a ?b) => {a} equals {b}`,
      `(\frac ?a ?b) => {a} over {b}`,
    ]
    write_file("rules", rules.join("\n"))
    expect run_command("speak rules -", input: `(= x y) (\= x y) (\frac 1 2) (frac 1 2)`)
      == CommandResult {
        stdout: "x equals y.\nx differs from y.\n1 over 2.\nfrac of 1 and 2, end frac.\n",
      }
  })
}

test "a backslash only escapes what would mean something else in a pattern" with scenarios {
  with_tool(() => {
    rules = [
      `(\_ ?a) => blank {a}`,
      `(\\_ ?a) => escaped blank {a}`,
      `(\?x ?a) => query {a}`,
      `(\... ?a) => spread {a}`,
      `\[] => empty list`,
      `(\\ ?a ?b) => {a} without {b}`,
      `(\ ?a ?b) => {a} into {b}`,
      `(\?1 ?a) => first {a}`,
    ]
    write_file("rules", rules.join("\n"))
    write_file("trees", `(_ 1) (\_ 2) (?x 3) (... []) (\\ a b) (\ a b) (\?1 4)`)
    expect run_command("speak rules trees") == CommandResult {
      stdout: """
        blank 1.
        escaped blank 2.
        query 3.
        spread empty list.
        a without b.
        a into b.
        first 4.

        """,
    }
  })
}

test "a reader that goes away ends the tool with 141" with scenarios {
  with_tool(() => {
    write_file("trees", each("(a b)", "(a b) (A b)"))
    process = start_command(each("speak rules trees", "expand rules trees 1", "check rules trees"))
    process.close_output()
    expect process.wait_for_exit(1m) == 141
  })
}
