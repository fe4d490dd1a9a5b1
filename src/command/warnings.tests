// Tests the command's warnings of ties, and of trees that sound the same.
import server/scenarios { CommandResult, run_command, write_file }
import ../main { with_tool }

test "check lists the warnings, and says in its exit code whether there are any" with scenarios {
  with_tool(() => {
    write_file("rules", "mode brief\n(f a _) => call\n(f _ b) => call")
    write_file("trees", "(f a b)\n(f a c)")
    expect run_command("check rules trees") == CommandResult { stdout: "0 warnings for 2 trees.\n" }
    expect run_command("check rules trees --mode brief") == CommandResult {
      exit_code: 1,
      stdout: """
        2 warnings for 2 trees.
        warning: trees, line 1: the rules on lines 2 and 3 tie. The first is used.
        warning: trees, line 2: tree 2 sounds the same as tree 1, on line 1.

        """,
    }
  })
}

test "a tie is reported once, and the first of its rules speaks" with scenarios {
  with_tool(() => {
    write_file("rules", "(+ _ _) => sum\n(+ 0 _) => left\n(+ _ 0) => right")
    expect run_command("speak rules -", input: "(+ 1 0)\n(f (+ 0 0))\n(+ 0 0)") == CommandResult {
      stdout: "right.\nf of left, end f.\nleft.\n",
      stderr: "warning: standard input, line 2: the rules on lines 2 and 3 tie. The first is used.\n",
    }
  })
}

test "expand reports a tie inside the place, or above it, and not beside it" with scenarios {
  with_tool(() => {
    write_file("rules", "(+ 0 _) => left\n(+ _ 0) => right")
    write_file("trees", "(f\n(g (+ 0 0))\n(h))")
    tie = "warning: trees, line 2: the rules on lines 1 and 2 tie. The first is used.\n"
    expect run_command("expand rules trees 2")
      == CommandResult { stdout: "g of left, end g.\n", stderr: tie }
    expect run_command("expand rules trees 8") == CommandResult { stdout: "0.\n", stderr: tie }
    expect run_command("expand rules trees 3") == CommandResult { stdout: "h of nothing.\n" }
  })
}

test "check finds summary rules that tie on a sample itself" with scenarios {
  with_tool(() => {
    write_file("rules", "summaries\n(g a _) => left\n(g _ b) => right")
    expect run_command("check rules -", input: each("(g a b)", "(f (g a b))")) == CommandResult {
      exit_code: 1,
      stdout: """
        1 warning for 1 tree.
        warning: standard input, line 1: the rules on lines 2 and 3 tie. The first is used.

        """,
    }
  })
}

test "different trees that sound the same get a warning, and equal ones don't" with scenarios {
  with_tool(() => {
    write_file("rules", "homophones 2 to\n" + `(+ ?a ?b) => {a} plus {b}`)
    write_file("trees", "(+ a (+ b 2))\n(+ a (+ b 2))\n\n(+ (+ A b) to)")
    expect run_command("speak rules trees") == CommandResult {
      stdout: "a plus b plus 2.\na plus b plus 2.\nA plus b plus to.\n",
      stderr: "warning: trees, line 4: tree 3 sounds the same as tree 1, on line 1.\n",
    }
  })
}

test "names that differ only by a Turkish capital or dot get a warning" with scenarios {
  with_tool(() => {
    names = ["işlem", "İşlem", "ışık", "Işık", "I\u{307}şlem", "kır", "kir"]
    write_file("trees", names.map(name => "(f {name})\n").join(""))
    expect run_command("check rules trees") == CommandResult {
      exit_code: 1,
      stdout: """
        4 warnings for 7 trees.
        warning: trees, line 2: tree 2 sounds the same as tree 1, on line 1.
        warning: trees, line 4: tree 4 sounds the same as tree 3, on line 3.
        warning: trees, line 5: tree 5 sounds the same as tree 1, on line 1.
        warning: trees, line 7: tree 7 sounds the same as tree 6, on line 6.

        """,
    }

    expect run_command("speak rules trees").stdout
      == names.map(name => "f of {name}, end f.\n").join("")
  })
}

test "a homophone can mix letters and digits" with scenarios {
  with_tool(() => {
    write_file("rules", "homophones second 2nd")
    expect run_command("check rules -", input: each("(f 2nd) (f second)", "get2nd getSecond"))
      == CommandResult {
        exit_code: 1,
        stdout: """
          1 warning for 2 trees.
          warning: standard input, line 1: tree 2 sounds the same as tree 1, on line 1.

          """,
      }
  })
}

test "a string's hyphens and underscores count toward its sound" with scenarios {
  with_tool(() => {
    strings = ["CONTENT-LENGTH", "CONTENT_LENGTH", "content length", "content minus length"]
    write_file("trees", strings.map(text => "(h \"{text}\")").join("\n"))
    expect run_command("check rules trees") == CommandResult {
      exit_code: 1,
      stdout: """
        1 warning for 4 trees.
        warning: trees, line 4: tree 4 sounds the same as tree 1, on line 1.

        """,
    }
  })
}

test "grouping words count toward a tree's sound" with scenarios {
  with_tool(() => {
    rules = [
      `(+ ?a ?b) rank 5 left => {a operand} plus {b operand}`,
      `(* ?a ?b) rank 6 left => {a operand} times {b operand}`,
    ]
    write_file("rules", rules.join("\n"))
    write_file("trees", "(* (+ a b) c)\n(+ a (* b c))\n(+ open_a (* b_close c))\n")
    expect run_command("check rules trees") == CommandResult {
      exit_code: 1,
      stdout: """
        1 warning for 3 trees.
        warning: trees, line 3: tree 3 sounds the same as tree 1, on line 1.

        """,
    }
  })
}

test "spelling tells apart names that otherwise sound the same" with scenarios {
  with_tool(() => {
    write_file("trees", "(def B_CRLF 1)\n(def bCRLF 1)\n")
    expect run_command("check rules trees").exit_code == 1

    write_file("rules", `(def ?name ?value) => define {name spelled} as {value}`)
    expect run_command("check rules trees") == CommandResult { stdout: "0 warnings for 2 trees.\n" }
  })
}
