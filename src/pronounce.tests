fn said(text: Str) -> Text { words(text).join(" ") }

expect said("max_size") == "max size" and said("max-size") == "max size"
expect said("maxSize2") == "max Size2" and said("HTTP") == "HTTP"
expect said("__init__") == "underscore underscore init underscore underscore"
expect said("<=") == "less than equals" and said("-1.5") == "minus 1 dot 5"
expect said("n-1") == "n minus 1" and said("don't") == "don't"
expect said(" a, b  c\n") == "space a comma b space space c newline"
expect said("größe") == "größe" and said("e\u{301}") == "e\u{301}"
expect said("a\u{200b}b\u{3164}\u{1b}") == "a unicode 200b b unicode 3164 unicode 001b"
expect said("\u{301}") == "unicode 0301" and said("=\u{338}") == "equals unicode 0338"
expect said("e\u{323}\u{302}") == "e\u{323}\u{302}" and said("हिंदी") == "हिंदी"
expect leaf_words(:string("")) == ["empty", "string"]
expect leaf_words(:string("hi")) == ["quote", "hi", "unquote"]

test "an accent counts as what it sits on" {
  (text, expected) = each(
    ("a=\u{338}-b", "a equals unicode 0338 minus b"),
    ("a_\u{301}", "a underscore unicode 0301"),
    ("cafe\u{301}Bar", "cafe\u{301} Bar"),
  )
  expect said(text) == expected
}

fn texts_of_size(size: Int, chars: [Char]) -> List<Text> {
  if size == 0 { return [""] }
  texts_of_size(size - 1, chars).flat_map(start => chars.map(c => "{start}{c}"))
}

test "an accent on a letter or a digit changes no other word, and any other is a sign" {
  // No sign's name has an x, a B or a 1 to be replaced.
  for text in texts_of_size(4, "xB1_-' #".char_list()) {
    for accented in ["x\u{301}", "B\u{323}\u{301}", "1\u{301}"] {
      bare = accented[..1]
      expect said(text.replace(bare, accented)) == said(text).replace(bare, accented)
    }

    if ["x#", "B#", "1#"].any(seated => text.contains(seated)) { continue }
    expect said(text.replace("#", "\u{301}")) == said(text).replace("hash", "unicode 0301")
  }
}

test "a string speaks each hyphen and underscore in its place, and the rest as a name does" {
  for text in texts_of_size(each(1..=4), "xB1é\u{301}_-' .".char_list()) {
    // A hash or a dollar is spoken wherever it stands, even in a name.
    expected = said(text.replace("-", "#").replace("_", "$"))
      .replace("hash", "minus")
      .replace("dollar", "underscore")
    expect (text, leaf_words(:string(text)).join(" ")) == (text, "quote {expected} unquote")
  }
}

test "a hyphen or an underscore is spoken between any two parts of a string" (
  start: Text,
  end: Text,
) {
  (sign, name) = each(("-", "minus"), ("_", "underscore"))
  left = leaf_words(:string("{start}x"))
  right = leaf_words(:string("y{end}"))
  expect leaf_words(:string("{start}x{sign}y{end}"))
    == left[..left.size - 1] + [copy name] + right[1..]
}

test "any text makes a sound, and has no punctuation for an engine to skip" (text: Text) {
  spoken = words(text)
  expect spoken.is_empty() == text.is_empty()
  for word in spoken {
    expect word.chars.all(c => c == '\'' or not unicode.is_punctuation_or_symbol(c))
    expect word.chars.all(c => unicode.is_printable(c) and not c.is_space())
  }
}

test "each ASCII character has a sound of its own" {
  var sounds = Set<Text>()
  for code in 0..128 { sounds.add(said("{Char(u8(code))}")) }
  expect sounds.size == 128 and not sounds.has("")
}

test "every character by itself is spoken in words that have a letter or a digit and no space" {
  for code in 0..=0x10ffff {
    c = Char.of(u32(code)) else continue
    if unicode.category(c) is :unassigned | :private_use { continue }
    spoken = words("{c}")
    expect not spoken.is_empty()
    for word in spoken {
      expect word.chars.any(
        part => not is_accent(part) and (unicode.is_letter(part) or unicode.is_digit(part))
      )
      expect not word.chars.any(part => part.is_space())
    }
  }
}
