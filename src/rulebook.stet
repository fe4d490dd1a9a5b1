// Reads a file of rules. Each is a pattern, an arrow, and a phrase that runs to the end of the
// line.
import ./notation { Mistake }
import ./pattern { Pattern }
import ./phrase
import ./rule { Rule }
import ./tree { Tree }

pub type Rulebook { pub readonly rules: List<Rule> = [] }

pub fn parse(source: Str) -> Rulebook {
  var reader = notation.Reader.new(source), book = Rulebook {}
  while reader.has_more() {
    start = reader.tree()
    text = reader.rest_of_line().trim().strip_prefix("=>") else fail missing_arrow(start)
    book.rules.push(parse_rule(start, text))
  }

  book
}

fn parse_rule(written: Tree, text: Str) -> Rule {
  pattern = Pattern.new(written)
  items = phrase.parse(text, pattern.variables) catch e {
    fail Mistake { line: written.line, message: e.message }
  }

  Rule { line: written.line, pattern, phrase: items }
}

fn missing_arrow(start: Tree) -> Mistake {
  Mistake { line: start.line, message: "expected an arrow, equals greater than, after the pattern" }
}
