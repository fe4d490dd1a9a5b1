// Turns names, operators and strings into words. Speech engines often skip punctuation, so every
// sign becomes its name.
import unicode
import ./tree { Leaf }

pub fn leaf_words(leaf: Leaf) -> List<Text> {
  claim not result.is_empty()

  match leaf {
    :symbol(name) => words(name)
    :string("") => ["empty", "string"]
    :string(text) => ["quote"] + words(text) + ["unquote"]
  }
}

pub fn words(text: Str) -> List<Text> {
  claim result.is_empty() == text.is_empty()

  chars = text.char_list()
  var spaced = ""
  for at, c in chars {
    invariant if at == 0 {
      spaced.is_empty()
    } else {
      any byte in spaced.bytes { byte > ' ' }
    }

    before = chars.get(at - 1) else ' '
    after = chars.get(at + 1) else ' '
    is_inside_name = is_letter(before) and is_letter(after)

    // An accent with nothing to sit on would be silent, so it's spoken as a sign.
    is_stray = is_accent(c) and (spaced.is_empty() or spaced.ends_with(" "))
    if (is_letter(c) and not is_stray) or unicode.is_digit(c) or (c == '\'' and is_inside_name) {
      if unicode.is_lower(before) and unicode.is_upper(c) { spaced.push(' ') }
      spaced.push_char(c)
    } else if (c is '_' | '-' and is_inside_name) or (c == ' ' and before != ' ' and after != ' ') {
      spaced.push(' ')
    } else {
      spaced.add(" {sign_name(c) else "unicode {Int(c).hex(4)}"} ")
    }
  }

  spaced.words().map(word => copy word)
}

// An accent counts as a letter, and an invisible filler doesn't.
fn is_letter(c: Char) -> Bool {
  if Int(c) < 128 { return c is 'a'..='z' | 'A'..='Z' }
  (unicode.is_letter(c) or is_accent(c)) and not unicode.is_default_ignorable(c)
}

fn is_accent(c: Char) -> Bool {
  Int(c) >= 128 and unicode.category(c) is :nonspacing_mark | :spacing_mark
}

table sign_name(c: Char) -> Str? {
  ' '  => "space"
  '\n' => "newline"
  '\r' => "carriage return"
  '\t' => "tab"
  '!'  => "bang"
  '"'  => "double quote"
  '#'  => "hash"
  '$'  => "dollar"
  '%'  => "percent"
  '&'  => "ampersand"
  '\'' => "apostrophe"
  '('  => "open paren"
  ')'  => "close paren"
  '*'  => "star"
  '+'  => "plus"
  ','  => "comma"
  '-'  => "minus"
  '.'  => "dot"
  '/'  => "slash"
  ':'  => "colon"
  ';'  => "semicolon"
  '<'  => "less than"
  '='  => "equals"
  '>'  => "greater than"
  '?'  => "question mark"
  '@'  => "at sign"
  '['  => "open bracket"
  '\\' => "backslash"
  ']'  => "close bracket"
  '^'  => "caret"
  '_'  => "underscore"
  '`'  => "backtick"
  '{'  => "open brace"
  '|'  => "bar"
  '}'  => "close brace"
  '~'  => "tilde"
  else => none
}
