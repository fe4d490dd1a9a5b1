import random
import ./helpers { tree_of }

fn Homophones.of_text(self, text: Str) -> Text {
  @sound_of(text.words()
    .map(word => if word == "," { Token.pause(:comma) } else { Token.word(word) }))
}

test "only what can be heard counts" {
  ears = Homophones.new()
  (a, b) = each(
    ("max Size", "max size"),
    ("a , b", "a b"),
    ("x1", "x 1"),
    ("it's", "its"),
    ("É", "e\u{301}"),
  )
  expect ears.of_text(a) == ears.of_text(b)
  expect ears.of_text("1 2") != ears.of_text("12") and ears.of_text("a b") != ears.of_text("b a")
}

test "groups of homophones that share a word are merged" {
  var ears = Homophones.new()
  for (a, b) in [("to", "too"), ("two", "2"), ("Too", "2"), ("two", "to")] { ears.add(a, b) }
  expect ears.of_text(each("x too", "x two", "x2")) == ears.of_text("x to")
  expect ears.of_text("x 3") != ears.of_text("x to")
}

test "every letter sounds like its other cases, however its accents are written" {
  ears = Homophones.new()
  for code in 0..=0x10ffff {
    c = Char.of(u32(code)) else continue
    if not unicode.is_letter(c) { continue }
    for other in [unicode.lower_char(c), unicode.upper_char(c), unicode.title_char(c)] {
      expect ears.of_text("{other}") == ears.of_text("{c}")
      expect ears.of_text(unicode.nfd("{other}")) == ears.of_text("{c}")
    }
  }
}

// Each row has ways to write one letter, and no two rows are the same letter.
const letters: List<List<Text>> = [
  ["i", "I", "İ", "ı", "I\u{307}", "i\u{307}"],
  ["î", "Î", "ı\u{302}", "İ\u{302}", "I\u{307}\u{302}"],
  ["ị", "Ị", "ı\u{323}", "İ\u{323}", "Ị\u{307}", "I\u{307}\u{323}"],
  ["z", "Z"],
  ["ż", "Ż", "z\u{307}"],
  ["ş", "Ş", "S\u{327}"],
]

type Row = Int where 0 <= it < 6
type Rows = List<Row> where 1 <= it.size <= 4

fn draw_word(edit rng: random.Rng, rows: [Row]) -> Text {
  rows.map(row => copy letters[row][rng.below(letters[row].size)]).join("")
}

test "words sound the same just if they have the same letters, or are homophones" (
  a: Rows,
  b: Rows,
  seed: u32,
) {
  var rng = random.new(seed), ears = Homophones.new()
  first = draw_word(edit rng, a)
  expect ears.of_text(first) == ears.of_text(draw_word(edit rng, a))
  expect (ears.of_text(first) == ears.of_text(draw_word(edit rng, b))) == (a == b)

  ears.add(draw_word(edit rng, a), draw_word(edit rng, b))
  expect ears.of_text(first) == ears.of_text(draw_word(edit rng, b))
}

type Letter = a | b | c

test "of two different trees with one sound, at least one is reported" (
  samples: List<(Letter, Letter)>,
) {
  found = clashes(
    samples.map(((code, _)) => tree_of("(f {code})")),
    samples.map(((_, sound)) => "{sound}"),
  )
  for clash in found {
    expect samples[clash.first].0 != samples[clash.other].0
    expect samples[clash.first].1 == samples[clash.other].1
  }

  for i, (code, sound) in samples {
    for j, (other_code, other_sound) in samples {
      if sound == other_sound and code != other_code {
        expect found.any(clash => clash.other == i or clash.other == j)
      }
    }
  }
}
