// Turns names, operators and strings into words. Speech engines often skip punctuation, so every
// sign becomes its name.
part proofs/pronounce

import unicode
import ./tree { Leaf }

pub fn leaf_words(leaf: Leaf) -> List<Text> {
  claim not result.is_empty()
  claim if leaf is :string(text) {
    result.size >= 2
      and speaks_connectors(result[1..result.size - 1].map(word => word.bytes), text.char_list())
  }

  match leaf {
    :symbol(name) => words(name)
    :string("") => ["empty", "string"]
    :string(text) => ["quote"] + words(text, is_string: true) + ["unquote"]
  }
}

// A hyphen or an underscore between letters is just a break between words, except in a string.
pub fn words(text: Str, is_string: Bool = false) -> List<Text> {
  claim result.is_empty() == text.is_empty()
  claim if is_string {
    speaks_connectors(result.map(word => word.bytes), text.char_list())
  }

  chars = text.char_list()
  var spaced = ""
  var before = ' '  // the last character, not counting any accents that sit on it
  spec var connectors_end = 0
  for at, c in chars {
    invariant if at == 0 {
      spaced.is_empty() and before == ' '
    } else {
      any byte in spaced.bytes { byte > ' ' }
    }

    invariant if is_string { speaks_them_by(spaced.bytes, connectors_end, chars[..at]) }

    // An accent with nothing to sit on would be silent, so it's spoken as a sign.
    if is_accent(c) and (is_letter(before) or unicode.is_digit(before)) {
      spaced.push_char(c)
      continue
    }

    after = chars.get(at + 1) else ' '
    is_inside_name = is_letter(before) and is_letter(after)
    is_break = (c is '_' | '-' and is_inside_name and not is_string)
      or (c == ' ' and before != ' ' and after != ' ')
    if is_letter(c) or unicode.is_digit(c) or (c == '\'' and is_inside_name) {
      if unicode.is_lower(before) and unicode.is_upper(c) { spaced.push(' ') }
      spaced.push_char(c)
    } else if is_break {
      spaced.push(' ')
    } else {
      proof if is_string and c is '-' | '_' {
        add_connector(spaced.bytes, connectors_end, chars[..at], c)
      }

      spaced.add(" {sign_text(c)} ")
      if c is '-' | '_' {
        spec connectors_end = spaced.size
      }
    }

    before = c
  }

  proof if is_string { whole_line_speaks_them(spaced.bytes, connectors_end, chars) }
  spaced.words().map(word => copy word)
}

pub fn spelled_leaf_words(leaf: Leaf) -> List<Text> {
  claim not result.is_empty()
  claim result.map(word => word.bytes) == match leaf {
    :symbol(name) => spelling(name.char_list())
    :string("") => ["empty".bytes, "string".bytes]
    :string(text) => ["quote".bytes] + spelling(text.char_list()) + ["unquote".bytes]
  }

  match leaf {
    :symbol(name) => spell(name)
    :string("") => ["empty", "string"]
    :string(text) => ["quote"] + spell(text) + ["unquote"]
  }
}

// Each letter or digit is a word, with any accents that sit on it. All else is spoken as signs.
fn spell(text: Str) -> List<Text> {
  claim result.map(word => word.bytes) == spelling(text.char_list())

  chars = text.char_list()
  var said = List<Text>(), can_take_accent = false
  for at, c in chars {
    invariant said.map(word => word.bytes) == spelling(chars[..at])
    invariant can_take_accent == ends_in_letter_or_digit(chars[..at])

    if is_accent(c) and can_take_accent {
      said[said.size - 1].push_char(c)
    } else if is_letter(c) or unicode.is_digit(c) {
      if is_capital(c) { said.push("cap") }
      said.push("{c}")
      can_take_accent = true
    } else {
      said.append(sign_words(c))
      can_take_accent = false
    }
  }

  said
}

// What README.md says that spelling is. Each character adds itself to the end of what's been said.
spec fn spelling(chars: [Char]) -> [[u8]] {
  decreases chars.size
  claim result.is_empty() == chars.is_empty()

  c = chars.last() else return []
  said = spelling(chars[..chars.size - 1])
  if not ends_in_letter_or_digit(chars) {
    said + sign_text(c).bytes.word_list()
  } else if is_accent(c) and ends_in_letter_or_digit(chars[..chars.size - 1]) {
    said[..said.size - 1] + [said[said.size - 1] + "{c}".bytes]
  } else if unicode.category(c) is :uppercase_letter | :titlecase_letter {
    said + ["cap".bytes, "{c}".bytes]
  } else {
    said + ["{c}".bytes]
  }
}

// Accents at the end don't count.
spec fn ends_in_letter_or_digit(chars: [Char]) -> Bool {
  decreases chars.size

  c = chars.last() else return false
  is_letter(c)
    or unicode.is_digit(c)
    or (is_accent(c) and ends_in_letter_or_digit(chars[..chars.size - 1]))
}

// A connector is a hyphen or an underscore. Each has a word of its own that names it, and those
// words come in the same order.
spec fn speaks_connectors(said: [[u8]], chars: [Char]) -> Bool {
  decreases said.size + chars.size

  c = chars.last() else return true
  if c is not '-' | '_' { return speaks_connectors(said, chars[..chars.size - 1]) }
  word = said.last() else return false
  (word == connector_name(c) and speaks_connectors(said[..said.size - 1], chars[..chars.size - 1]))
    or speaks_connectors(said[..said.size - 1], chars)
}

spec fn connector_name(c: Char) -> [u8] {
  if c == '-' { "minus".bytes } else { "underscore".bytes }
}

// An invisible character counts as neither a letter nor an accent.
fn is_letter(c: Char) -> Bool {
  if Int(c) < 128 { return c is 'a'..='z' | 'A'..='Z' }
  unicode.is_letter(c) and not unicode.is_default_ignorable(c)
}

fn is_accent(c: Char) -> Bool {
  Int(c) >= 128
    and unicode.category(c) is :nonspacing_mark | :spacing_mark
    and not unicode.is_default_ignorable(c)
}

// A Greek capital with an iota below it is title case if it's written as one character.
fn is_capital(c: Char) -> Bool { unicode.category(c) is :uppercase_letter | :titlecase_letter }

fn sign_words(c: Char) -> List<Text> {
  claim result.map(word => word.bytes) == sign_text(c).bytes.word_list()

  sign_text(c).words().map(word => copy word)
}

fn sign_text(c: Char) -> Text { sign_name(c) else "unicode {Int(c).hex(4)}" }

table sign_name(c: Char) -> Str? {
  ' '  => "space"
  '\n' => "newline"
  '\r' => "carriage return"
  '\t' => "tab"
  '!'  => "bang"
  '"'  => "double quote"
  '#'  => "hash"
  '$'  => "dollar"
  '%'  => "percent"
  '&'  => "ampersand"
  '\'' => "apostrophe"
  '('  => "open paren"
  ')'  => "close paren"
  '*'  => "star"
  '+'  => "plus"
  ','  => "comma"
  '-'  => "minus"
  '.'  => "dot"
  '/'  => "slash"
  ':'  => "colon"
  ';'  => "semicolon"
  '<'  => "less than"
  '='  => "equals"
  '>'  => "greater than"
  '?'  => "question mark"
  '@'  => "at sign"
  '['  => "open bracket"
  '\\' => "backslash"
  ']'  => "close bracket"
  '^'  => "caret"
  '_'  => "underscore"
  '`'  => "backtick"
  '{'  => "open brace"
  '|'  => "bar"
  '}'  => "close brace"
  '~'  => "tilde"
  else => none
}
