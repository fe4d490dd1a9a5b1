const one = Variable { name: "f", route: [1], is_rest: false }
const rest = Variable { name: "args", route: [2], is_rest: true }

test "a phrase has words, pauses and slots" {
  expect parse(`call: {f} + {args join ", then" last ""}{}.`, [one, rest]) == [
    :token(:word("call")),
    :token(:pause(:colon)),
    :slot(Slot { variable: one }),
    :token(:word("plus")),
    :slot(Slot { variable: rest, join: [:pause(:comma), :word("then")], last_join: [] }),
    :token(:pause(:period)),
  ]
}

test "the rest of a list can be counted" {
  expect parse(`{?args count "input" "inputs"}`, [rest])
    == [:count(Count { variable: rest, singular: [:word("input")], plural: [:word("inputs")] })]
}

test "operand and spelled can stand anywhere among a slot's options" {
  var options: List<Text> = ["in m", "folded", `join ""`, `last ""`]
  options.insert(each(0..5), "operand")
  options.insert(each(0..6), "spelled")
  slot = Slot {
    variable: rest,
    mode: "m",
    is_folded: true,
    is_operand: true,
    is_spelled: true,
    join: [],
    last_join: [],
  }

  expect parse("\{args {options.join(" ")}}", [rest]) == [:slot(slot)]
}

test "each mistake in a phrase is explained" {
  (text, message) = each(
    (" ", "the phrase is missing. To say nothing, write empty braces"),
    (`{f}`, "the variable args is never spoken. To drop it, match it with an underscore"),
    (`{f} {args} {f}`, "the variable f is spoken twice"),
    (`{g}`, "the pattern has no variable g"),
    (`{f`, "expected a name or a closing brace"),
    (`f}`, "a closing brace has no opening one"),
    (`{f loudly}`, "loudly isn't a way to speak a variable"),
    (`{f join "and"}`, "join is for the rest of a list, and f is one node"),
    (`{args join and}`, "expected words in quotes after join"),
    (`{args join "and}`, "a quote is never closed"),
    (`{args join "a" join "b"}`, "join is given twice for args"),
    (`{args count "a"}`, "expected words in quotes after the singular, for the plural"),
    (`{f operand operand}`, "operand is given twice for f"),
    (`{args operand count "a" "b"}`, "count needs a pair of braces to itself"),
    (`{args count "a" "b" operand}`, "count needs a pair of braces to itself"),
    (`{f spelled folded spelled}`, "spelled is given twice for f"),
    (`{args spelled count "a" "b"}`, "count needs a pair of braces to itself"),
    (`{args count "a" "b" spelled}`, "count needs a pair of braces to itself"),
    (`{args join "" count "a" "b"}`, "count needs a pair of braces to itself"),
  )
  expect parse(text, [one, rest]) fails BadPhrase(e) and e.message == message
}
