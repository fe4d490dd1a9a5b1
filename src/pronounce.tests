fn said(text: Str) -> Text { words(text).join(" ") }

expect said("max_size") == "max size" and said("max-size") == "max size"
expect said("maxSize2") == "max Size2" and said("HTTP") == "HTTP"
expect said("__init__") == "underscore underscore init underscore underscore"
expect said("<=") == "less than equals" and said("-1.5") == "minus 1 dot 5"
expect said("n-1") == "n minus 1" and said("don't") == "don't"
expect said(" a, b  c\n") == "space a comma b space space c newline"
expect said("größe") == "größe" and said("e\u{301}") == "e\u{301}"
expect said("a\u{200b}b\u{3164}\u{1b}") == "a unicode 200b b unicode 3164 unicode 001b"
expect said("\u{301}") == "unicode 0301" and said("=\u{338}") == "equals unicode 0338"
expect said("e\u{323}\u{302}") == "e\u{323}\u{302}" and said("हिंदी") == "हिंदी"
expect leaf_words(:string("")) == ["empty", "string"]
expect leaf_words(:string("hi")) == ["quote", "hi", "unquote"]

test "an accent counts as what it sits on" {
  (text, expected) = each(
    ("a=\u{338}-b", "a equals unicode 0338 minus b"),
    ("a_\u{301}", "a underscore unicode 0301"),
    ("cafe\u{301}Bar", "cafe\u{301} Bar"),
  )
  expect said(text) == expected
}

fn texts_of_size(size: Int, chars: [Char]) -> List<Text> {
  if size == 0 { return [""] }
  texts_of_size(size - 1, chars).flat_map(start => chars.map(c => "{start}{c}"))
}

test "an accent on a letter or a digit changes no other word, and any other is a sign" {
  // No sign's name has an x, a B or a 1 to be replaced.
  for text in texts_of_size(4, "xB1_-' #".char_list()) {
    for accented in ["x\u{301}", "B\u{323}\u{301}", "1\u{301}"] {
      bare = accented[..1]
      expect said(text.replace(bare, accented)) == said(text).replace(bare, accented)
    }

    if ["x#", "B#", "1#"].any(seated => text.contains(seated)) { continue }
    expect said(text.replace("#", "\u{301}")) == said(text).replace("hash", "unicode 0301")
  }
}

test "a string speaks each hyphen and underscore in its place, and the rest as a name does" {
  for text in texts_of_size(each(1..=4), "xB1é\u{301}_-' .".char_list()) {
    // A hash or a dollar is spoken wherever it stands, even in a name.
    expected = said(text.replace("-", "#").replace("_", "$"))
      .replace("hash", "minus")
      .replace("dollar", "underscore")
    expect (text, leaf_words(:string(text)).join(" ")) == (text, "quote {expected} unquote")
  }
}

test "a hyphen or an underscore is spoken between any two parts of a string" (
  start: Text,
  end: Text,
) {
  (sign, name) = each(("-", "minus"), ("_", "underscore"))
  left = leaf_words(:string("{start}x"))
  right = leaf_words(:string("y{end}"))
  expect leaf_words(:string("{start}x{sign}y{end}"))
    == left[..left.size - 1] + [copy name] + right[1..]
}

test "any text makes a sound, and has no punctuation for an engine to skip" (text: Text) {
  spoken = words(text)
  expect spoken.is_empty() == text.is_empty()
  for word in spoken {
    expect word.chars.all(c => c == '\'' or not unicode.is_punctuation_or_symbol(c))
    expect word.chars.all(c => unicode.is_printable(c) and not c.is_space())
  }
}

test "each ASCII character has a sound of its own" {
  var sounds = Set<Text>()
  for code in 0..128 { sounds.add(said("{Char(u8(code))}")) }
  expect sounds.size == 128 and not sounds.has("")
}

test "every character by itself is spoken in words that have a letter or a digit and no space" {
  for code in 0..=0x10ffff {
    c = Char.of(u32(code)) else continue
    if unicode.category(c) is :unassigned | :private_use { continue }
    spoken = words("{c}")
    expect not spoken.is_empty()
    for word in spoken {
      expect word.chars.any(
        part => not is_accent(part) and (unicode.is_letter(part) or unicode.is_digit(part))
      )
      expect not word.chars.any(part => part.is_space())
    }
  }
}

test "spelling gives each letter, digit and sign its own words" {
  (text, expected) = each(
    ("maxA_1", "m a x cap A underscore 1"),
    ("-3.14", "minus 3 dot 1 4"),
    ("It's a-b", "cap I t apostrophe s space a minus b"),
    ("<\r\n", "less than carriage return newline"),
    ("ΔxЖß字٣", "cap Δ x cap Ж ß 字 ٣"),
    ("ǅ\u{1f88}ⅧⒶ", "cap ǅ cap \u{1f88} unicode 2167 unicode 24b6"),
    ("E\u{323}\u{302}t1\u{301}", "cap E\u{323}\u{302} t 1\u{301}"),
    ("\u{301}a_\u{301}\u{302}", "unicode 0301 a underscore unicode 0301 unicode 0302"),
    ("a\u{3164}\u{301}", "a unicode 3164 unicode 0301"),
  )
  expect spelled_leaf_words(:symbol(text)).join(" ") == expected
  expect spelled_leaf_words(:string(text)).join(" ") == "quote {expected} unquote"
}

expect spelled_leaf_words(:string("")) == ["empty", "string"]

// Types what's spelled, as a listener would. Returns none if a "cap" is missing or out of place, or
// if a word isn't one letter or digit with its accents.
fn typed(heard: [Text]) -> Text? {
  var text = "", at = 0
  while at < heard.size {
    pair = heard[at..].first_items(2).join(" ")
    if pair.strip_prefix("unicode ") is some(digits) {
      text.push_char(try Char.of(u32(try digits.parse_digits(16))))
      at += 2
    } else if (signs_by_name.get(pair) else signs_by_name.get(heard[at])) is some(sign) {
      text.push_char(sign)
      at += words("{sign}").size
    } else {
      has_cap = heard[at] == "cap"
      word = try heard.get(at + Int(has_cap))
      chars = word.char_list()
      if not (unicode.is_letter(chars[0]) or unicode.is_digit(chars[0])) { return none }
      if not chars[1..].all(is_accent) { return none }
      if has_cap != (unicode.is_upper(chars[0]) or unicode.lower_char(chars[0]) != chars[0]) {
        return none
      }

      text.add(word)
      at += 1 + Int(has_cap)
    }
  }

  text
}

const signs_by_name: Map<Text, Char> = Map.of(
  (" \n\r\t`" + `!"#$%&'()*+,-./:;<=>?@[\]^_{|}~`).char_list(),
  sign => (said("{sign}"), sign),
)

test "any text can be typed back from its spelling" (text: Text) {
  expect typed(spell(text)) == text
}

test "letters, accents and signs can be typed back in any order" {
  for text in texts_of_size(4, "xB1É\u{301}_-' <".char_list()) { expect typed(spell(text)) == text }
}

test "every character can be typed back, alone or after a letter" {
  start = each("", "x")
  for code in 0..=0x10ffff {
    c = Char.of(u32(code)) else continue
    if unicode.category(c) is :unassigned | :private_use { continue }
    expect typed(spell("{start}{c}")) == "{start}{c}"
  }
}
