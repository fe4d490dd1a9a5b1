// Tests budgets, summaries and places through the command.
import server/scenarios { CommandResult, run_command, write_file }
import ../main { refusal, with_tool }

test "the budget comes from the rules, unless the command line overrides it" with scenarios {
  with_tool(() => {
    write_file("rules", "budget 9\n" + `(wrap ?x) => {x}`)
    write_file("trees", "(f a (wrap (g b c)))")
    expect run_command("speak rules trees").stdout == "f of a and g place 3, end f.\n"
    expect run_command("speak rules trees -b 8").stdout == "f of a and, more place 1.4.\n"
    expect run_command("speak rules trees {each("--full", "-b 13")}").stdout
      == "f of a and g of b and c, end g, end f.\n"
    expect run_command("speak rules trees {each("-b 4", "-b 9 --full")}").exit_code == 2
  })
}

test "a folded part stays a summary, unless it's as short as one" with scenarios {
  with_tool(() => {
    write_file("rules", `(def ?body...) => function: {body folded}` + "\n" + `(wrap ?x) => {x}`)
    write_file("trees", "(def pass (wrap (g b c)))")
    expect run_command("speak rules trees {each("", "-b 99")}").stdout
      == "function: pass, g place 3.\n"
    expect run_command("speak rules trees --full").stdout
      == "function: pass, g of b and c, end g.\n"
    expect run_command("expand rules trees 3").stdout == "g of b and c, end g.\n"
  })
}

test "a label's spelled words count toward its 12" with scenarios {
  with_tool(() => {
    rules = [
      `(do ?xs...) => {xs folded}`,
      `(set ?n ?v) => set {n} to {v} and then carry on with the rest of the long job at hand`,
      "summaries",
      `(set ?n _) => change {n spelled}`,
    ]
    write_file("rules", rules.join("\n"))
    write_file("trees", "(do (set abcdefghijk 1) (set abcdefghijkl 2))\n")
    expect run_command("speak rules trees")
      == CommandResult { stdout: "change a b c d e f g h i j k place 2, set place 3.\n" }
  })
}

test "a string's hyphens and underscores count toward the budget" with scenarios {
  with_tool(() => {
    write_file("rules", `(print ?x) => print {x}`)
    write_file("trees", `(print "a-b_c") (print "a-b c")`)
    expect run_command("speak rules trees --budget 7")
      == CommandResult { stdout: "print string place 4.\nprint quote a minus b c unquote.\n" }
    expect run_command("expand rules trees 4 --full")
      == CommandResult { stdout: "quote a minus b underscore c unquote.\n" }
  })
}

test "a place is expanded in the mode that it had, at any budget" with scenarios {
  with_tool(() => {
    write_file(
      "rules",
      [`(if ?x) => if {x in test}`, "mode test", `(v ?x) => {x} is true`].join("\n"),
    )
    write_file("trees", "(v z) (if (all (v a) (v b)))")
    expect run_command("speak rules trees -b 5").stdout == "v of z, end v.\nif all place 3.\n"
    expect run_command("expand rules trees 3")
      == CommandResult { stdout: "all of a is true and b is true, end all.\n" }
    expect run_command("expand rules trees 3 -b 8").stdout == "all of a is true, more place 3.5.\n"
    expect run_command("expand rules trees 3.5").stdout == "and b is true, end all.\n"
    place = each("0", "99", "3.99", "3.5.2")
    expect run_command("expand rules trees {place}") == refusal("trees has no place {place}")
  })
}

test "a more place carries on where it stopped, with any --mode" with scenarios {
  with_tool(() => {
    rules = [
      `(do ?steps...) => {steps}`,
      "mode wordy",
      `(do ?steps...) => a block of steps {steps}`,
    ]
    write_file("rules", rules.join("\n"))
    write_file("trees", "(do a b c d e f g h i)")
    (mode, start, rest) = each(
      ("wordy", "a block of steps a", "b, c, d, e, f, g, h, i"),
      ("default", "a, b, c, d, e", "f, g, h, i"),
    )
    line = run_command("speak rules trees -b 8 -m {mode}").stdout
    place = line.trim_prefix("{start}, more place ").trim_suffix(".\n")
    expect line == "{start}, more place {place}.\n"
    expect run_command("expand rules trees {place} {each("", "-m default", "-m wordy")}")
      == CommandResult { stdout: "{rest}.\n" }
  })
}

test "a more place takes on the mode of its line, but an unknown --mode is refused" with scenarios {
  with_tool(() => {
    write_file("rules", "(do ?xs...) => \{xs}\nbudget 20\nmode brief\nbudget 6\n")
    write_file("trees", "(f (do a b c d e f g h))\n")
    expect run_command("expand rules trees 2 --mode brief")
      == CommandResult { stdout: "a, b, c, more place 2.6.1.\n" }
    expect run_command("expand rules trees 2.6.1 --mode wide")
      == refusal("rules has no mode wide. It has default, brief")
  })
}

fn numbers(first: Int, last: Int, separator: Str) -> Text {
  List.filled_by(last - first + 1, at => "{first + at}").join(separator)
}

test "a more place has the budget of its own mode" with scenarios {
  with_tool(() => {
    write_file("trees", "(do {numbers(1, each(40, 500), " ")})")
    write_file("rules", "(do ?xs...) => \{xs}\nmode brief\nbudget 8\n")
    expect run_command("speak rules trees --mode brief").stdout
      == "1, 2, 3, 4, 5, more place 1.10.1.\n"
    expect run_command("expand rules trees 1.10.1")
      == CommandResult { stdout: "6, 7, 8, 9, 10, more place 1.20.1.\n" }

    write_file(
      "rules",
      "(do ?xs...) => \{xs}\nbudget 12\nmode brief\nbudget 8\nmode wide\nbudget 20\n",
    )
    expect run_command("expand rules trees 1.10.1 --mode wide")
      == CommandResult { stdout: "6, 7, 8, 9, 10, more place 1.20.1.\n" }
    expect run_command("expand rules trees 1.18 --mode wide")
      == CommandResult { stdout: "10, 11, 12, 13, 14, 15, 16, 17, 18, more place 1.36.\n" }
  })
}

type SmallBudget = Int where 5 <= it <= 20

test "a more place fills the budget of the mode that it began in, with any --mode" (
  budgets: [SmallBudget?; 3],
  asked: SmallBudget?,
) with scenarios {
  with_tool(() => {
    modes = ["default", "first", "second"]
    var rules = "(do ?xs...) => \{xs}\n"
    for at, mode in modes {
      rules.add("mode {mode}\n")
      if budgets[at] is some(words) { rules.add("budget {words}\n") }
    }

    write_file("rules", rules)
    write_file("trees", "(do {numbers(1, 40, " ")})")
    option = asked.map(words => "--budget {words}") else ""
    for at, mode in modes {
      suffix = if at == 0 { "" } else { ".{at}" }
      rest = "{numbers(3, 40, ", ")}.\n"
      expected = match asked else budgets[at] else budgets[0] {
        some(words) => "{numbers(3, words - 1, ", ")}, more place 1.{2 * (words - 1)}{suffix}.\n"
        none => copy rest
      }

      expect run_command("speak rules trees -b 5 -m {mode}").stdout
        == "1, 2, more place 1.4{suffix}.\n"
      for other in modes {
        expand = "expand rules trees 1.4{suffix} -m {other}"
        expect run_command("{expand} {option}") == CommandResult { stdout: expected }
        expect run_command("{expand} --full") == CommandResult { stdout: rest }
      }
    }
  })
}
