// These tests run the real main on a simulated machine.
import server/scenarios { CommandResult, run_command, start_command, write_file }

fn with_tool(scene: fn()) { scenarios.run(main, autostart: false, scene) }

fn refusal(message: Str) -> CommandResult {
  CommandResult { exit_code: 2, stderr: "error: {message}\n" }
}

test "a node with no rule gets a plain reading" with scenarios {
  with_tool(() => {
    expect run_command("speak -", input: `(max a (- 1)) ["pass"] (1 "hi") ()`) == CommandResult {
      stdout: """
        max of a and minus of 1, end minus, end max.
        pass of nothing.
        group of 1 and quote hi unquote, end group.
        group of nothing.

        """,
    }
  })
}

test "trees that can't be read are refused before anything is spoken" with scenarios {
  with_tool(() => {
    expect run_command("speak missing") == refusal("missing: no such file or folder")
    expect run_command("speak -", input: [0xff]) == refusal("standard input: the text isn't UTF-8")
    expect run_command("speak -", input: "(a)\n(b")
      == refusal("standard input, line 2: a list is never closed")
  })
}

test "a reader that goes away ends the tool with 141" with scenarios {
  with_tool(() => {
    write_file("trees", "(a b)")
    process = start_command("speak trees")
    process.close_output()
    expect process.wait_for_exit(1m) == 141
  })
}
