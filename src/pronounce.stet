// Turns names, operators and strings into words. Speech engines often skip punctuation, so every
// sign becomes its name.
import unicode
import ./tree { Leaf }

pub fn leaf_words(leaf: Leaf) -> List<Text> {
  claim not result.is_empty()

  match leaf {
    :symbol(name) => words(name)
    :string("") => ["empty", "string"]
    :string(text) => ["quote"] + words(text, is_string: true) + ["unquote"]
  }
}

// A hyphen or an underscore between letters is just a break between words, except in a string.
pub fn words(text: Str, is_string: Bool = false) -> List<Text> {
  claim result.is_empty() == text.is_empty()

  chars = text.char_list()
  var spaced = ""
  var before = ' '  // the last character, not counting any accents that sit on it
  for at, c in chars {
    invariant if at == 0 {
      spaced.is_empty() and before == ' '
    } else {
      any byte in spaced.bytes { byte > ' ' }
    }

    // An accent with nothing to sit on would be silent, so it's spoken as a sign.
    if is_accent(c) and (is_letter(before) or unicode.is_digit(before)) {
      spaced.push_char(c)
      continue
    }

    after = chars.get(at + 1) else ' '
    is_inside_name = is_letter(before) and is_letter(after)
    is_break = (c is '_' | '-' and is_inside_name and not is_string)
      or (c == ' ' and before != ' ' and after != ' ')
    if is_letter(c) or unicode.is_digit(c) or (c == '\'' and is_inside_name) {
      if unicode.is_lower(before) and unicode.is_upper(c) { spaced.push(' ') }
      spaced.push_char(c)
    } else if is_break {
      spaced.push(' ')
    } else {
      spaced.add(" {sign_name(c) else "unicode {Int(c).hex(4)}"} ")
    }

    before = c
  }

  spaced.words().map(word => copy word)
}

// An invisible character counts as neither a letter nor an accent.
fn is_letter(c: Char) -> Bool {
  if Int(c) < 128 { return c is 'a'..='z' | 'A'..='Z' }
  unicode.is_letter(c) and not unicode.is_default_ignorable(c)
}

fn is_accent(c: Char) -> Bool {
  Int(c) >= 128
    and unicode.category(c) is :nonspacing_mark | :spacing_mark
    and not unicode.is_default_ignorable(c)
}

table sign_name(c: Char) -> Str? {
  ' '  => "space"
  '\n' => "newline"
  '\r' => "carriage return"
  '\t' => "tab"
  '!'  => "bang"
  '"'  => "double quote"
  '#'  => "hash"
  '$'  => "dollar"
  '%'  => "percent"
  '&'  => "ampersand"
  '\'' => "apostrophe"
  '('  => "open paren"
  ')'  => "close paren"
  '*'  => "star"
  '+'  => "plus"
  ','  => "comma"
  '-'  => "minus"
  '.'  => "dot"
  '/'  => "slash"
  ':'  => "colon"
  ';'  => "semicolon"
  '<'  => "less than"
  '='  => "equals"
  '>'  => "greater than"
  '?'  => "question mark"
  '@'  => "at sign"
  '['  => "open bracket"
  '\\' => "backslash"
  ']'  => "close bracket"
  '^'  => "caret"
  '_'  => "underscore"
  '`'  => "backtick"
  '{'  => "open brace"
  '|'  => "bar"
  '}'  => "close brace"
  '~'  => "tilde"
  else => none
}
