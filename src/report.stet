// What each command has to say: lines of speech, and warnings about the rules.
part proofs/report

import ./choice { Ties }
import ./meaning { is_bare_wrapper, meets_tie, spoken_among, whole_reading }
import ./outline { Detail, Part }
import ./phrasing { Context }
import ./place { Place, are_numbered }
import ./reading
import ./rulebook { Rulebook }
import ./sound
import ./speech { Token }
import ./tree { Tree }

// The line is in the file of trees.
pub data Warning { line: Int, message: Text }

pub data Report { lines: List<Text>, warnings: List<Warning> }

pub fn speak(book: Rulebook, trees: [Tree], mode: Str, detail: Detail) -> Report {
  proved require book.modes.has(mode)

  claim result.lines.size == trees.size
  claim every line in result.lines { is_within(line, detail) }
  claim every at, tree in trees {
    result.lines[at] == line_of(
      reading.read_tree(book, tree, Context.starting_in(mode)).parts,
      place_in(book, mode, tree.number),
      detail,
    )
  }

  claim if detail is :everything {
    every at, tree in trees {
      speech.says(result.lines[at].bytes, whole_reading(book, tree, Context.starting_in(mode)))
    }
  }

  claim every tree in trees {
    every tie: List<Int> {
      if meets_tie(book, tree, Context.starting_in(mode), tie) { warns_of(result.warnings, tie) }
    }
  }

  claim every clash: sound.Clash {
    if clash.is_due(
      trees,
      trees.map(
        tree => book.homophones.sound_of(whole_reading(book, tree, Context.starting_in(mode)))
      ),
    ) {
      result.warnings.has(clash_warning(trees[clash.first], trees[clash.other]))
    }
  }

  context = Context.starting_in(mode)
  var ties = Ties(), lines = List<Text>(), sounds = List<Text>()
  for done, tree in trees {
    invariant lines.size == done
    invariant sounds == trees[..done].map(
      earlier => book.homophones.sound_of(whole_reading(book, earlier, context))
    )
    invariant every earlier in trees[..done] {
      every tie: List<Int> {
        if meets_tie(book, earlier, context, tie) { ties.has(tie) }
      }
    }

    whole = reading.read_tree(book, tree, context)
    choice.add_ties(edit ties, whole.ties)
    place = place_in(book, mode, tree.number)
    lines.push(line_of(whole.parts, place, detail))

    // Whole readings are compared, since place numbers would make any two summaries differ.
    sounds.push(book.homophones.sound_of(tokens(whole.parts, place, :everything)))
  }

  clashes =
    sound.clashes(trees, sounds).map(clash => clash_warning(trees[clash.first], trees[clash.other]))
  Report { lines, warnings: tie_warnings(ties) + clashes }
}

// The command refuses a mode that the rules don't have, in `load_rules`.
fn place_in(book: Rulebook, mode: Str, node: Int) -> Place {
  proved require book.modes.has(mode)

  Place { node, mode: book.modes.find(mode) else panic("the rules have the mode") }
}

// Decides the mode of a place that she asks for. A "more" place has one of its own, and any other
// takes the one that she chose.
pub fn place_meant(book: Rulebook, mode: Str, asked: Place) -> Place {
  proved require asked.is_more() or book.modes.has(mode)

  claim result.node == asked.node and result.skipped == asked.skipped
  claim if asked.is_more() {
    result.mode == asked.mode
  } else {
    book.modes.get(result.mode) == mode
  }

  if asked.is_more() { asked } else { place_in(book, mode, asked.node) }
}

// Takes a place from `place_meant`. Returns none if there's no such place.
pub fn expand(book: Rulebook, trees: [Tree], place: Place, detail: Detail) -> Report? {
  proved require are_numbered(trees)

  claim if result is some(said) { said.lines.size == 1 and is_within(said.lines[0], detail) }
  claim if reading.read_place(book, trees, place) is some(found) {
    result is some(said) and said.lines[0] == line_of(found.parts, place, detail)
  } else {
    result is none
  }

  claim if detail is :everything
      and not place.is_more()
      and book.modes.get(place.mode) is some(mode)
      and spoken_among(book, trees, mode, place.node) is some(node) {
    result is some(said)
      and speech.says(said.lines[0].bytes, whole_reading(book, node.tree, node.context))
  }

  claim if result is some(said)
      and book.modes.get(place.mode) is some(mode)
      and spoken_among(book, trees, mode, place.node) is some(node) {
    every tie: List<Int> {
      if meets_tie(book, node.tree, node.context, tie) { warns_of(said.warnings, tie) }
    }
  }

  found = try reading.read_place(book, trees, place)
  Report { lines: [line_of(found.parts, place, detail)], warnings: tie_warnings(found.ties) }
}

// Each tree is a place that the rules speak, and `speak` says what expanding that place does.
pub proof fn each_tree_is_a_place(
  book: Rulebook,
  trees: [Tree],
  mode: Str,
  detail: Detail,
  at: Int,
) {
  require are_numbered(trees), 0 <= at < trees.size

  claim spoken_among(book, trees, mode, trees[at].number) is not none
  claim if book.modes.has(mode) and speak(book, trees, mode, detail) returns spoken {
    place = place_meant(book, mode, Place { node: trees[at].number })
    if expand(book, trees, place, detail) returns expanded {
      expanded is some(said) and said.lines[0] == spoken.lines[at]
    }
  }

  tree_has_its_number(trees, at)
}

// Take any summary in the line for a place that the rules speak. Its number is another such place,
// which has just the words that the summary hid. Unless it's a "more" place, it's no bare
// wrapper's.
pub proof fn a_summary_expands_to_what_it_hid(
  book: Rulebook,
  trees: [Tree],
  mode: Str,
  detail: Detail,
  place: Place,
  at: Int,
) {
  require are_numbered(trees), spoken_among(book, trees, mode, place.node) is not none
  require book.modes.get(place.mode) == mode

  claim if reading.read_place(book, trees, place) returns some(found) {
    if outline.show(found.parts, place, detail) returns shown {
      if shown.get(at) is some(:passage(summary)) {
        spoken_among(book, trees, mode, summary.place.node) is some(hidden)
          and (summary.place.is_more() or not is_bare_wrapper(book, hidden.tree, hidden.context))
          and if reading.read_place(
            book,
            trees,
            place_meant(book, mode, summary.place),
          ) returns expanded {
            expanded is some(inner)
              and outline.content(inner.parts) == outline.content(summary.parts)
          }
      }
    }
  }

  if reading.read_place(book, trees, place) returns some(found) {
    if outline.show(found.parts, place, detail) returns shown {
      if shown.get(at) is some(:passage(summary))
          and spoken_among(book, trees, mode, place.node) is some(node) {
        meaning.spoken_below(book, trees, mode, place.node, summary.place.node)
        whole = reading.read_tree(book, node.tree, node.context).parts
        prove found.parts == whole[place.skipped..]
        if summary.value.summary().is_more_of(found.parts, place) {
          prove found.parts[summary.place.skipped - place.skipped..]
            == whole[summary.place.skipped..]
        } else {
          prove whole == whole[..place.skipped] + whole[place.skipped..]
          prove outline.summaries(whole).has(summary.value.summary())
        }
      }
    }
  }
}

// The text is one line, with no more words between its spaces than the budget.
spec fn is_within(line: Str, detail: Detail) -> Bool {
  not line.bytes.has('\n')
    and if detail is :within(budget) { line.bytes.word_list().size <= budget } else { true }
}

fn line_of(parts: [Part], place: Place, detail: Detail) -> Text {
  claim is_within(result, detail)
  claim speech.says(result.bytes, outline.spoken(outline.show(parts, place, detail)))
  claim if detail is :everything { speech.says(result.bytes, outline.content(parts)) }

  speech.render(tokens(parts, place, detail))
}

fn tokens(parts: [Part], place: Place, detail: Detail) -> List<Token> {
  outline.spoken(outline.show(parts, place, detail))
}

spec fn warns_of(warnings: [Warning], tie: List<Int>) -> Bool {
  any warning in warnings { warning.message == tie_message(tie) }
}

fn tie_warnings(ties: Ties) -> List<Warning> {
  claim every tie: List<Int> {
    if ties.has(tie) { warns_of(result, tie) }
  }

  ties.map((rule_lines, line) => Warning { line, message: tie_message(rule_lines) })
}

fn tie_message(rule_lines: [Int]) -> Text {
  tied = rule_lines.map(number => "{number}").join(" and ")
  "the rules on lines {tied} tie. The first is used."
}

fn clash_warning(first: Tree, other: Tree) -> Warning {
  earlier = "tree {first.number}, on line {first.line}"
  Warning { line: other.line, message: "tree {other.number} sounds the same as {earlier}." }
}
