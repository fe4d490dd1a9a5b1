// These tests run the real main on a simulated machine, to try its options, refusals and exit
// codes. Those in command/ do the same for what it says.
import server/scenarios { CommandResult, run_command, start_command, write_file }

// Runs a scene on a machine that has an empty file called rules.
pub fn with_tool(scene: fn()) {
  scenarios.run(main, autostart: false, files: [("rules", "")], scene)
}

pub fn refusal(message: Str) -> CommandResult {
  CommandResult { exit_code: 2, stderr: "error: {message}\n" }
}

test "the command line chooses the first mode" with scenarios {
  with_tool(() => {
    write_file("rules", "mode overview\n(def _...) => a function")
    expect run_command("speak rules - -m overview", input: "(def f)").stdout == "a function.\n"
    expect run_command("speak rules - -m brief")
      == refusal("rules has no mode brief. It has default, overview")
  })
}

test "trees that can't be read are refused before anything is spoken" with scenarios {
  with_tool(() => {
    expect run_command("speak rules missing") == refusal("missing: no such file or folder")
    expect run_command("speak rules -", input: [0xff])
      == refusal("standard input: the text isn't UTF-8")
    expect run_command("speak rules -", input: "(a)\n(b")
      == refusal("standard input, line 2: a list is never closed")
  })
}

test "a mistake in the rules is refused" with scenarios {
  with_tool(() => {
    write_file("rules", `(f _) => {x}`)
    expect run_command("speak rules -") == refusal("rules, line 1: the pattern has no variable x")
  })
}

test "a budget among the summaries is refused" with scenarios {
  with_tool(() => {
    write_file("rules", "mode overview\n(f ?x) => eff \{x}\nsummaries\n(g _...) => gee\nbudget 6\n")
    write_file("trees", "(f (g a b c))\n")
    expect run_command(each("speak rules trees", "expand rules trees 1", "check rules trees"))
      == refusal("rules, line 5: a budget belongs under a mode, not among the summaries")
  })
}

test "a mode's second budget is refused, even in a later section" with scenarios {
  with_tool(() => {
    write_file("rules", "budget 9\nmode brief\nbudget 8\nmode default\nbudget 7\n")
    expect run_command("speak rules -", input: "(f a)\n")
      == refusal("rules, line 5: mode default already has a budget")
  })
}

test "spelled is refused twice in a slot, or with count" with scenarios {
  with_tool(() => {
    write_file("rules", "; names\n(say ?s) => say \{s spelled spelled}\n")
    expect run_command("speak rules -", input: "(say a)")
      == refusal("rules, line 2: spelled is given twice for s")

    write_file("rules", `(use ?names...) => use {names spelled count "name" "names"}`)
    expect run_command("speak rules -", input: "(use a)")
      == refusal("rules, line 1: count needs a pair of braces to itself")
  })
}

test "a reader that goes away ends the tool with 141" with scenarios {
  with_tool(() => {
    write_file("trees", each("(a b)", "(a b) (A b)"))
    process = start_command(each("speak rules trees", "expand rules trees 1", "check rules trees"))
    process.close_output()
    expect process.wait_for_exit(1m) == 141
  })
}
