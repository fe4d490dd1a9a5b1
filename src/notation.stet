// Reads trees that are written as nested lists, either with round brackets, as in `(call f 1)`, or
// as JSON arrays, as in `["call", "f", 1]`.
import json
import scan
import ./place
import ./tree { Form, Leaf, Tree }

// Trees are walked by recursion, and this many levels fit on the stack.
const max_nesting = 4000

const line_breaks = ascii_set("\r\n")

// A mistake in a file of trees or of rules. The message is worded to be read aloud.
pub data Mistake { line: Int, message: Text }

pub type Reader { input: scan.Scanner, line_starts: List<Int> }

pub fn Reader.new(source: Str) -> Reader {
  text = source.trim_prefix("\u{feff}")
  Reader { input: scan.new(text), line_starts: line_starts(text) }
}

// A line ends at a line feed, a carriage return, or the two together. The scan library ends one
// only at a line feed, so its LineIndex and Comments won't do here.
fn line_starts(text: Str) -> List<Int> {
  var starts: List<Int> = [0]
  for at, byte in text.bytes {
    if byte == '\n' or (byte == '\r' and text.get(at + 1) != '\n') { starts.push(at + 1) }
  }

  starts
}

pub fn parse_trees(source: Str) -> List<Tree> {
  claim if succeeds { place.are_numbered(result) }

  var reader = Reader.new(source), trees = List<Tree>()
  while reader.has_more() {
    // These would pass for symbols, and broken JSON would then be read out as code.
    if reader.input.peek() is some('{' | ']' | ',') {
      fail reader.mistake("each JSON tree has to be an array, with no commas between trees")
    }

    trees.push(reader.tree())
  }

  place.number(edit trees)
  trees
}

// Skips spaces and comments, and returns whether anything follows them.
pub fn Reader.has_more(edit self) -> Bool { @skip_to_token() is not none }

// Skips spaces and comments, and returns the byte that follows them.
fn Reader.skip_to_token(edit self) -> u8? {
  while @input.skip_to_token() == ';' { _ = @rest_of_line() }
  @input.peek_byte()
}

fn Reader.eat_token(edit self, token: Str) -> Bool { @has_more() and @input.eat(token) }

pub fn Reader.tree(edit self) -> Tree {
  is_json = @skip_to_token() == '['
  (if is_json { @json_tree() } else { @round_tree() }) catch TooDeep(_) {
    fail @mistake("lists are nested more than {max_nesting} deep")
  }
}

pub fn Reader.rest_of_line(edit self) -> Str { @input.eat_until_one_of(line_breaks) }

fn Reader.line(self) -> Int {
  @line_starts.partition_point(start => start <= @input.offset())
}

fn Reader.mistake(self, message: Str) -> Mistake { Mistake { line: @line(), message } }

fn is_symbol_char(c: Char) -> Bool { not c.is_space() and c is not '(' | ')' | '"' | ';' }

fn Reader.round_tree(edit self) -> Tree {
  max_depth max_nesting + 1

  line = @line()
  if @input.eat("\"") { return Tree { form: :leaf(:string(@string())), line } }
  if not @input.eat("(") { return Tree { form: @symbol(), line } }

  var items = List<Tree>()
  while not @eat_token(")") {
    if not @has_more() { fail Mistake { line, message: "a list is never closed" } }
    items.push(@round_tree())
  }

  Tree { form: :list(items), line }
}

fn Reader.symbol(edit self) -> Form {
  name = @input.eat_chars_while(is_symbol_char)
  if not name.is_empty() { return :leaf(:symbol(name)) }
  if @input.peek() == ')' { fail @mistake("a closing bracket has no list to close") }
  fail @mistake("an unusual kind of space has to be in quotes")
}

fn Reader.json_tree(edit self) -> Tree {
  max_depth max_nesting + 1

  line = @line()
  if @input.eat("\"") {
    return Tree { form: :leaf(json_string_leaf(@string())), line }
  }

  if not @input.eat("[") {
    literal = @input.eat_chars_while(c => is_symbol_char(c) and c is not ',' | '[' | ']')
    if not is_json_literal(literal) {
      fail @mistake("expected a JSON array, string or number, or true, false or null")
    }

    return Tree { form: :leaf(:symbol(literal)), line }
  }

  var items = List<Tree>()
  while not @eat_token("]") {
    is_separated = items.is_empty() or @eat_token(",")
    if not @has_more() { fail Mistake { line, message: "a list is never closed" } }
    if not is_separated {
      fail @mistake("expected a comma or a closing square bracket")
    }

    items.push(@json_tree())
  }

  Tree { form: :list(items), line }
}

fn is_json_literal(text: Str) -> Bool {
  json.Number.of(text) is not none or text is "true" | "false" | "null"
}

// JSON has to quote every name, so its strings are symbols where they can be. But "1" stays a
// string, or it couldn't be told from the number.
fn json_string_leaf(take text: Text) -> Leaf {
  is_name = not text.is_empty() and text.chars.all(is_symbol_char) and not is_json_literal(text)
  if is_name { :symbol(text) } else { :string(text) }
}

// Reads what follows an opening quote. The escapes are JSON's.
fn Reader.string(edit self) -> Text {
  line = @line()
  var text = ""
  loop {
    text.add(@input.eat_chars_while(c => c is not '"' | '\\'))
    if @input.eat("\"") { return text }
    if @input.is_at_end() { fail Mistake { line, message: "a string is never closed" } }
    escape_line = @line()
    c = @escape() else fail Mistake { line: escape_line, message: "a string has an unknown escape" }
    text.push_char(c)
  }
}

fn Reader.escape(edit self) -> Char? {
  if scan.unicode_escape(@input.rest) is some((c, size)) {
    for _ in 0..size { _ = @input.next() }
    return c
  }

  _ = @input.eat("\\")
  match try @input.next() {
    '"' => '"'
    '\\' => '\\'
    '/' => '/'
    'b' => '\u{8}'
    'f' => '\u{c}'
    'n' => '\n'
    'r' => '\r'
    't' => '\t'
    else => none
  }
}
