// Tests that a line can end in any of the three ways, in both files.
import random
import server/scenarios { CommandResult, run_command, write_file }
import ../main { with_tool }

test "a carriage return ends a comment, a setting or a phrase, but not a string" with scenarios {
  with_tool(() => {
    write_file("trees", "; c\r(a b)\r(c d)\r")
    expect run_command("speak rules trees").stdout == "a of b, end a.\nc of d, end c.\n"
    expect run_command("check rules trees").stdout == "0 warnings for 2 trees.\n"

    write_file("rules", "; mine\rbudget 20\r(a ?x) => one \{x}\r(c ?x) => two \{x}\r")
    write_file("trees", "; c\r(a b) ; first\r(c \"x\ry\")\r")
    expect run_command("speak rules trees")
      == CommandResult { stdout: "one b.\ntwo quote x carriage return y unquote.\n" }
  })
}

test "each kind of line ending counts as one line in a warning" with scenarios {
  with_tool(() => {
    write_file("rules", "; mine\r\n(+ 0 _) => zero\r(+ _ 0) => zero\n")
    write_file("trees", "; c\r(+ 0 1)\r\n\r(+ 0 0)\n")
    expect run_command("check rules trees") == CommandResult {
      exit_code: 1,
      stdout: """
        2 warnings for 2 trees.
        warning: trees, line 4: the rules on lines 2 and 3 tie. The first is used.
        warning: trees, line 4: tree 2 sounds the same as tree 1, on line 2.

        """,
    }
  })
}

// Between them, these have a line break and a comment wherever one can stand.
const rule_lines: List<Text> = [
  "; mine",
  "",
  "budget 12 ; words",
  "homophones to 2",
  "(+ ; a sum",
  `0 ?x) => left; {x in other}`,
  `["+",`,
  `"_", 0] => right`,
  "summaries",
  "(g _...) => gee",
  "mode other",
  "0 => nothing",
]

const tree_lines: List<Text> = [
  `; a comment with ( and "`,
  "(+ 0 0); a tie",
  "",
  "",
  "(f",
  `(g "a; b" c d ; the last`,
  "))",
  "[ ; JSON",
  `"h" ; its kind`,
  ", ; and then",
  "2 ; the last",
  "]",
  "(h to)",
  "name",
]

// Returns the lines, often with one left out or a mistake put in.
fn draw_lines(edit rng: random.Rng, lines: [Text]) -> List<Text> {
  mistakes: List<Text> = [")", "(", "[1", "[1,", `"\q"`, "mode", `x => {x`]
  at = rng.below(lines.size)
  match rng.below(4) {
    0 => lines[..at] + lines[at + 1..]
    1 => lines[..at] + [copy mistakes[rng.below(mistakes.size)]] + lines[at..]
    else => lines
  }
}

fn with_endings(edit rng: random.Rng, lines: [Text], endings: [Text]) -> Text {
  var text = ""
  for line in lines {
    text.add(line)
    ending = endings[rng.below(endings.size)]

    // A line feed would merge with the ending of the line before.
    text.add(if text.ends_with("\r") and ending == "\n" { "\r\n" } else { ending })
  }

  text
}

test "how lines end changes nothing that's heard or told" (seed: u32) with scenarios {
  with_tool(() => {
    var rng = random.new(seed)
    rules = draw_lines(edit rng, rule_lines)
    trees = draw_lines(edit rng, tree_lines)
    styles: List<List<Text>> = [["\n"], ["\r"], ["\r\n"], ["\n", "\r", "\r\n"]]
    results = styles.map(endings => {
      write_file("rules", with_endings(edit rng, rules, endings))
      write_file("trees", with_endings(edit rng, trees, endings))
      ["speak rules trees", "expand rules trees 2", "check rules trees"].map(
        command => run_command(command)
      )
    })

    for other in results[1..] { expect other == results[0] }
  })
}
