// Words and pauses, and the line of text that they make.

pub table Pause | mark: Char {
  comma         | ','
  semicolon     | ';'
  colon         | ':'
  period        | '.'
  question      | '?'
}

pub type Token = word(Text) | pause(Pause)

pub fn word_count(tokens: [Token]) -> Size { tokens.count(token => token is :word(_)) }

// Returns one sentence or more, on one line. Where pauses meet, as they do when several phrases end
// together, only the longest is kept. Pause lists them from the shortest.
pub fn render(tokens: [Token]) -> Text {
  var line = "", pending: Pause? = none
  for token in tokens {
    match token {
      :pause(pause) => pending = longer(pause, pending else pause)
      :word(word) => {
        if not line.is_empty() {
          if pending is some(pause) { line.push_char(pause.mark) }
          line.push(' ')
        }

        line.add(word)
        pending = none
      }
    }
  }

  if not line.is_empty() { line.push_char(longer(:period, pending else :period).mark) }
  line
}

fn longer(a: Pause, b: Pause) -> Pause {
  if Int(a) > Int(b) { a } else { b }
}

expect render([:pause(:comma), :word("a"), :pause(:colon), :pause(:comma), :word("b")]) == "a: b."
expect render([:word("a"), :word("b"), :pause(:question)]) == "a b?"
expect render([:pause(:period)]) == ""
