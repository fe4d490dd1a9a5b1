// What the tests of several modules share. Rules are given as the lines of their file.
import ./notation
import ./outline { Detail }
import ./place { Place }
import ./report { Report }
import ./rule { default_mode }
import ./rulebook
import ./tree { Tree }

pub fn tree_of(source: Str) -> Tree {
  var reader = notation.Reader.new(source)
  reader.tree()
}

// Returns all that `speak` has to say of the trees.
pub fn heard(rules: [Text], trees: Str, detail: Detail = :all_but_folded) -> Report {
  report.speak(rulebook.parse(rules.join("\n")), notation.parse_trees(trees), default_mode, detail)
}

// Returns the line that `speak` prints for a tree.
pub fn said(rules: [Text], tree: Str, detail: Detail = :all_but_folded) -> Text {
  heard(rules, tree, detail).lines[0]
}

// Returns the line that `expand` prints, or none if there's no such place.
pub fn expanded(rules: [Text], tree: Str, place: Str, detail: Detail = :everything) -> Text? {
  book = rulebook.parse(rules.join("\n"))
  trees = notation.parse_trees(tree)
  meant = report.place_meant(book, default_mode, try Place.read(place))
  (try report.expand(book, trees, meant, detail)).lines[0]
}

// Returns a line's words, without their commas and periods.
pub fn words_in(line: Str) -> List<Text> {
  line.words().map(word => copy word.trim_chars(ascii_set(",.")))
}
