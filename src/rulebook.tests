import ./speech { Token }

test "a pattern can span lines, and a semicolon in a phrase is a pause" {
  book = parse("; a comment\r\n\r\n(if ; the test\n  _) => if; then\r\nnil => nothing")
  expect book.rules.map(rule => (rule.line, rule.phrase.size)) == [(3, 3), (5, 1)]
}

test "a mistake is reported with its line" {
  rule = each("(f _) say f", "(f _)\n=> f", "(f ?x) => f", "(f => f", "?x => x", "(f _) rank 5 f")
  expect parse("a => b\n{rule}") fails Mistake { line: 2, .. }
}

test "a mode's rules can come in several sections" {
  book = parse("a => a\nmode m\nmode => b\nmode default\nc => c\nmode m\nd => d")
  expect book.modes == ["default", "m"]
  expect book.rules.map(rule => copy rule.mode) == ["default", "m", "default", "m"]
}

expect parse("mode") fails Mistake { line: 1, message: "a mode needs a name of one word" }
expect parse(`(f ?x) => {x in m}`) fails Mistake { line: 1, message: "there is no mode m" }

test "a mode with no budget has the default mode's" {
  book = parse("budget 40\nmode brief\nbudget 10\nmode other")
  expect book.budget("brief") == 10 and book.budget("other") == 40
  expect parse("").budget("default") is none
  expect parse(each("budget", "budget 4", "budget ten", "budget 9\nbudget 9")) fails Mistake { .. }
}

test "a rank stands between the pattern and the arrow" {
  expect parse("(f _) => rank 5").rules[0].rank is none
  expect parse("(f _) rank 1 => f").rules[0].rank == Rank { level: 1 }
  expect parse("(f _)rank\t999 left=> f; g").rules[0].rank
    == Rank { level: 999, spared_side: :left }
  expect parse("{each("mode", "rank", "summaries")} rank 5 right => a => b").rules[0].rank
    == Rank { level: 5, spared_side: :right }
}

test "rank is still a word like any other in a setting" {
  comment = each("", " ; a => b", " ;=>")
  book = parse("mode rank{comment}\nhomophones rank 5{comment}")
  expect book.modes == ["default", "rank"] and book.rules.is_empty()
  expect book.sound_of("rank") == book.sound_of("5")
}

fn mistake_in(source: Str) -> Mistake? {
  _ = parse(source) catch mistake { return mistake }
  none
}

test "each mistake in a rank is explained" {
  number = each("", "0", "1000", "-1", "+5", "1.5", "five", "left", "99999999999999999999")
  expect mistake_in("\n(f _) rank {number} => f")
    == Mistake { line: 2, message: "a rank is a whole number from 1 to 999" }
  expect mistake_in("\n(f _) rank 5 {each("up", "Left", "6", "left right", "rank 5")} => f")
    == Mistake { line: 2, message: "only left or right can follow a rank's number" }
  expect mistake_in("\n(f ?x) => \{x operand}")
    == Mistake { line: 2, message: "only a rule with a rank can have an operand" }
  expect mistake_in("summaries\n(f _) rank 5 => f")
    == Mistake { line: 2, message: "a summary rule can't have a rank" }
}

test "a grouping's quotes can hold a semicolon or an arrow, and so can its comment" {
  book = parse(`grouping "=> in" "; out" ; "a" => b`)
  expect book.group_words(default_mode) == GroupWords {
    opening: [:word("equals"), :word("greater"), :word("than"), :word("in")],
    closing: [:pause(:semicolon), :word("out")],
  }
}

expect parse("summaries\ngrouping => brackets").summaries.size == 1

test "each mistake in a grouping is explained" {
  (before, values, message) = each(
    ("", each("", "a b", `; "a" "b"`), "expected words in quotes after grouping"),
    ("", `"a" ; "b"`, "expected words in quotes after the opening, for the closing"),
    ("", `"a" "b`, "a quote is never closed"),
    ("", `"a" "b" "c"`, "only a comment can follow a grouping's two quoted parts"),
    ("", `"" "b"`, "each part of a grouping needs a word"),
    ("", `"a" ", ;"`, "each part of a grouping needs a word"),
    (`grouping "a" "b"`, `"a" "b"`, "mode default already has a grouping"),
    ("summaries", `"a" "b"`, "a grouping belongs under a mode, not among the summaries"),
  )
  expect mistake_in("{before}\ngrouping {values}") == Mistake { line: 2, message }
}

expect mistake_in("mode m\ngrouping \"a\" \"b\"\nmode other\n".repeat(2))
  == Mistake { line: 5, message: "mode m already has a grouping" }

type ModeName = default | brief | other
type Line = mode(ModeName) | summaries | budget | homophones | rule

test "a budget goes to the mode that it stands under, or is refused" (lines: List<Line>) {
  var source = "", under: ModeName? = :default, budgets = Map<ModeName, Int>()
  for at, line in lines {
    source.add(match line {
      :mode(mode) => "mode {mode.name}\n"
      :summaries => "summaries\n"
      :budget => "budget {at + 5}\n"
      :homophones => "homophones to too\n"
      :rule => "budget => allowance\n"
    })

    if line is :mode(mode) { under = mode }
    if line is :summaries { under = none }
    if line is :budget {
      mode = under else {
        expect parse(source) fails Mistake(mistake)
          and mistake == Mistake {
            line: at + 1,
            message: "a budget belongs under a mode, not among the summaries",
          }

        return
      }

      if budgets.has(mode) {
        expect parse(source) fails Mistake(mistake)
          and mistake == Mistake { line: at + 1, message: "mode {mode.name} already has a budget" }
        return
      }

      budgets[mode] = at + 5
    }

    book = parse(source)
    for mode in ModeName.all {
      expect book.budget(mode.name) == (budgets.get(mode) else budgets.get(:default))
    }
  }
}

test "a budget is accepted again once a mode line ends the summaries" {
  mode = each("default", "brief")
  expect parse("summaries\nhomophones to too\nmode {mode}\nbudget 6").budget(mode) == 6
}

expect parse(each("homophones to", "homophones to, too")) fails Mistake { line: 1, .. }

test "two homophones that both mix letters and digits need their pieces listed" {
  expect parse("\nhomophones b4 be4") fails Mistake {
    line: 2,
    message: "b4 and be4 can't be matched as whole words. List their letters and digits separately",
  }

  expect parse("homophones before b4 be4\nhomophones b be\nhomophones 4th fourth") succeeds
}

const alike_words: List<Text> = ["b", "Be", "4", "for", "before", "b4", "be4", "4th", "fourth"]

type AlikeWord = Int where 0 <= it < 9
type AlikePairs = List<(AlikeWord, AlikeWord)> where it.size <= 5

fn Rulebook.sound_of(self, text: Str) -> Text {
  @homophones.sound_of(pronounce.words(text).map(word => Token.word(word)))
}

test "homophones that are accepted sound the same, wherever they stand" (drawn: AlikePairs) {
  pairs = drawn.map(((a, b)) => (copy alike_words[a], copy alike_words[b]))
  source = pairs.map(((a, b)) => "homophones {a} {b}").join("\n")
  book = parse(source) catch _ {
    expect ["b4", "be4", "4th"].any(mixed => source.contains(mixed))
    return
  }

  for (a, b) in pairs {
    expect book.sound_of(a) == book.sound_of(b)
    expect book.sound_of("b {a} th") == book.sound_of("b {b} th")
  }

  expect book.sound_of("b4th1before") == book.sound_of("b 4 th 1 before")
  expect alike_words.all(word => book.sound_of(word) != book.sound_of("after"))
}
