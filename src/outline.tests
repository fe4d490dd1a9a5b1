import ./speech

fn words(text: Str) -> List<Part> { text.words().map(word => Part.token(:word(word))) }

fn passage(node: Int, label: Str, parts: [Part]) -> List<Part> {
  tokens = label.words().map(word => Token.word(word))
  [:passage(Frozen.of(Passage { place: Place { node }, label: tokens, parts }))]
}

fn fitted(parts: [Part], budget: Budget) -> Text {
  speech.render(spoken(fit(parts, Place { node: 1 }, budget)))
}

test "deeper parts are summarized first" {
  inner = passage(4, "inner", words("d e f g h"))
  parts = passage(2, "first", words("a b c") + inner) + passage(3, "second", words("v w x y z"))
  expect fitted(parts, 13) == "a b c d e f g h v w x y z."
  expect fitted(parts, each(11, 12)) == "a b c inner place 4, v w x y z."
  expect fitted(parts, 9) == "a b c inner place 4, second place 3."
  expect fitted(parts, 8) == "first place 2, v w x y z."
  expect fitted(parts, 6) == "first place 2, second place 3."
}

test "parts that are too long even as summaries end with a more place" {
  expect fitted(words("a b c d e f g h"), 7) == "a b c d, more place 1.4."
  expect fitted(passage(2, "loop", words("a b c d")) + words("and then e f g"), 7)
    == "loop place 2, more place 1.1."
}

test "a label that's too long for any page is left out" {
  long = passage(2, "a very long label indeed", words("a b c d e f g h"))
  expect fitted(long, 5) == "place 2."
  expect fitted(long + words("w x y z"), 5) == "place 2, more place 1.1."
}
