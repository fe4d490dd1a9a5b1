import ./helpers { tree_of }

fn Homophones.of_text(self, text: Str) -> Text {
  @sound_of(text.words()
    .map(word => if word == "," { Token.pause(:comma) } else { Token.word(word) }))
}

test "only what can be heard counts" {
  ears = Homophones.new()
  (a, b) = each(
    ("max Size", "max size"),
    ("a , b", "a b"),
    ("x1", "x 1"),
    ("it's", "its"),
    ("É", "e\u{301}"),
  )
  expect ears.of_text(a) == ears.of_text(b)
  expect ears.of_text("1 2") != ears.of_text("12") and ears.of_text("a b") != ears.of_text("b a")
}

test "groups of homophones that share a word are merged" {
  var ears = Homophones.new()
  for (a, b) in [("to", "too"), ("two", "2"), ("Too", "2"), ("two", "to")] { ears.add(a, b) }
  expect ears.of_text(each("x too", "x two", "x2")) == ears.of_text("x to")
  expect ears.of_text("x 3") != ears.of_text("x to")
}

type Letter = a | b | c

test "of two different trees with one sound, at least one is reported" (
  samples: List<(Letter, Letter)>,
) {
  found = clashes(
    samples.map(((code, _)) => tree_of("(f {code})")),
    samples.map(((_, sound)) => "{sound}"),
  )
  for clash in found {
    expect samples[clash.first].0 != samples[clash.other].0
    expect samples[clash.first].1 == samples[clash.other].1
  }

  for i, (code, sound) in samples {
    for j, (other_code, other_sound) in samples {
      if sound == other_sound and code != other_code {
        expect found.any(clash => clash.other == i or clash.other == j)
      }
    }
  }
}
