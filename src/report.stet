// What each command has to say: lines of speech, and warnings about the rules.
import ./outline { Detail, Part }
import ./place { Place }
import ./reading { Narrator }
import ./rulebook { Rulebook }
import ./sound
import ./speech { Token }
import ./tree { Tree }

// The line is in the file of trees.
pub data Warning { line: Int, message: Text }

pub data Report { lines: List<Text>, warnings: List<Warning> }

pub fn speak(book: Rulebook, trees: [Tree], mode: Str, detail: Detail) -> Report {
  claim result.lines.size == trees.size
  claim every line in result.lines { is_within(line, detail) }

  var narrator = Narrator.new(book), lines = List<Text>(), sounds = List<Text>()
  for tree in trees {
    parts = narrator.read_tree(tree, mode)
    place = Place { node: tree.number }
    lines.push(line_of(parts, place, detail))

    // Whole readings are compared, since place numbers would make any two summaries differ.
    sounds.push(book.homophones.sound_of(tokens(parts, place, :everything)))
  }

  clashes =
    sound.clashes(trees, sounds).map(clash => clash_warning(trees[clash.first], trees[clash.other]))
  Report { lines, warnings: tie_warnings(narrator) + clashes }
}

// Returns none if there's no such place.
pub fn expand(book: Rulebook, trees: [Tree], mode: Str, detail: Detail, place: Place) -> Report? {
  claim if result is some(said) { said.lines.size == 1 and is_within(said.lines[0], detail) }

  var narrator = Narrator.new(book)
  parts = try narrator.read_place(trees, mode, place)
  Report { lines: [line_of(parts, place, detail)], warnings: tie_warnings(narrator) }
}

// The text is one line, with no more words between its spaces than the budget.
spec fn is_within(line: Str, detail: Detail) -> Bool {
  not line.bytes.has('\n')
    and if detail is :within(budget) { line.bytes.word_list().size <= budget } else { true }
}

fn line_of(parts: [Part], place: Place, detail: Detail) -> Text {
  claim is_within(result, detail)

  speech.render(tokens(parts, place, detail))
}

fn tokens(parts: [Part], place: Place, detail: Detail) -> List<Token> {
  outline.spoken(outline.show(parts, place, detail))
}

fn tie_warnings(narrator: Narrator) -> List<Warning> {
  narrator.ties.map((rule_lines, line) => {
    tied = rule_lines.map(number => "{number}").join(" and ")
    Warning { line, message: "the rules on lines {tied} tie. The first is used." }
  })
}

fn clash_warning(first: Tree, other: Tree) -> Warning {
  earlier = "tree {first.number}, on line {first.line}"
  Warning { line: other.line, message: "tree {other.number} sounds the same as {earlier}." }
}
