// Words and pauses, and the line of text that they make.
part proofs/speech

pub table Pause | mark: Char {
  comma         | ','
  semicolon     | ';'
  colon         | ':'
  period        | '.'
  question      | '?'
}

// The budget counts tokens, so each has to be one word of the printed line.
pub type Word = Text where not it.is_empty() and every byte in it.bytes { byte > ' ' }

pub type Token = word(Word) | pause(Pause)

pub fn word_count(tokens: [Token]) -> Size { tokens.count(token => token is :word(_)) }

spec fn words_of(tokens: [Token]) -> [Word] {
  claim result.size == tokens.count(token => token is :word(_))

  last = tokens.last() else return []
  words_of(tokens[..tokens.size - 1]) + if last is :word(word) { [word] } else { [] }
}

// Split at its spaces, the line has just the tokens' words, in order, each with at most one mark.
pub spec fn says(line: [u8], tokens: [Token]) -> Bool {
  opaque

  claim if result {
    line.word_list().size == tokens.count(token => token is :word(_))
  }

  are_printed_as(words_of(tokens), line.word_list())
}

spec fn are_printed_as(words: [Word], printed: [[u8]]) -> Bool {
  words.size == printed.size
    and every at in 0..words.size { is_printed_as(words[at].bytes, printed[at]) }
}

spec fn is_printed_as(word: [u8], printed: [u8]) -> Bool {
  printed == word
    or (printed.size == word.size + 1
      and printed[..word.size] == word
      and printed[word.size] is ',' | ';' | ':' | '.' | '?')
}

// Returns one sentence or more, on one line. Where pauses meet, as they do when several phrases end
// together, only the longest is kept. Pause lists them from the shortest.
pub fn render(tokens: [Token]) -> Text {
  claim says(result.bytes, tokens)
  claim not result.bytes.has('\n')

  var line = "", pending: Pause? = none
  for at, token in tokens {
    invariant is_unfinished(line.bytes, words_of(tokens[..at]))

    spec said = words_of(tokens[..at])
    match token {
      :pause(pause) => pending = longer(pause, pending else pause)
      :word(word) => {
        if not line.is_empty() {
          if pending is some(pause) {
            proof add_mark(line.bytes, said, u8(Int(pause.mark)))
            line.push_char(pause.mark)
          }

          proof add_word(line.bytes, said, word)
          line.push(' ')
        }

        line.add(word)
        pending = none
      }
    }
  }

  if not line.is_empty() {
    last = longer(:period, pending else :period)
    proof add_mark(line.bytes, words_of(tokens), u8(Int(last.mark)))
    line.push_char(last.mark)
  }

  line
}

fn longer(a: Pause, b: Pause) -> Pause {
  if Int(a) > Int(b) { a } else { b }
}

expect render([:pause(:comma), :word("a"), :pause(:colon), :pause(:comma), :word("b")]) == "a: b."
expect render([:word("a"), :word("b"), :pause(:question)]) == "a b?"
expect render([:pause(:period)]) == ""
