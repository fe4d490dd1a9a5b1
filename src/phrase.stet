// The right side of a rule: words, pauses, and slots in braces for the pattern's variables.
import scan
import unicode
import ./pattern { Variable }
import ./pronounce
import ./speech { Pause, Token, word_count }

pub type Item = token(Token) | slot(Slot) | count(Count)

// Speaks the nodes that a variable stands for.
pub data Slot {
  variable: Variable,
  mode: Text? = none,       // if there's none, the current mode carries on
  is_folded: Bool = false,  // summarize the nodes even if the budget has room for them
  is_operand: Bool = false,
  is_spelled: Bool = false,
  join: List<Token> = [:pause(:comma)],
  last_join: List<Token>? = none,  // takes the place of `join` before the last node
}

pub fn Slot.join_before(self, at: Int, node_count: Int) -> [Token] {
  if at == 0 { return [] }
  if at == node_count - 1 and @last_join is some(last) { last } else { @join }
}

// Says how many nodes a variable stands for, as in "2 parameters".
pub data Count { variable: Variable, singular: List<Token>, plural: List<Token> }

// What a grouped node's reading begins and ends with.
pub data GroupWords {
  opening: List<Token> = [:word("open")],
  closing: List<Token> = [:word("close")],
}

pub data BadPhrase { message: Text }

// No node is spoken by two of the phrase's slots.
pub spec fn has_separate_slots(items: [Item]) -> Bool {
  every j in 0..items.size {
    every i in 0..j {
      if items[i] is :slot(a) and items[j] is :slot(b) {
        a.variable.is_left_of(b.variable.route) or b.variable.is_left_of(a.variable.route)
      }
    }
  }
}

pub fn parse(text: Str, variables: [Variable]) -> List<Item> {
  claim if succeeds and pattern.are_in_order(variables) { has_separate_slots(result) }

  // A rule can only drop a part on purpose, by matching it with an underscore.
  claim if succeeds {
    every variable in variables { result.any(item => item.mentions(variable)) }
  }

  if text.is_blank() {
    fail bad("the phrase is missing. To say nothing, write empty braces")
  }

  var input = scan.new(text), items = List<Item>()
  loop {
    invariant every item in items {
      if item is :slot(slot) { variables.has(slot.variable) }
    }

    for token in tokens(input.eat_chars_while(c => c is not '{' | '}')) {
      items.push(:token(token))
    }

    if input.is_at_end() { break }
    if not input.eat("\{") { fail bad("a closing brace has no opening one") }
    if not input.eat_token("}") { items.push(parse_braces(edit input, variables)) }
  }

  for variable in variables {
    if not items.any(item => item.mentions(variable)) {
      fail bad(
        "the variable {variable.name} is never spoken. To drop it, match it with an underscore"
      )
    }

    // Each level of a tree could then double the length of its reading.
    if items.count(item => item is :slot(_) and item.mentions(variable)) > 1 {
      fail bad("the variable {variable.name} is spoken twice")
    }
  }

  prove every j in 0..items.size {
    every i in 0..j {
      if items[i] is :slot(a) and items[j] is :slot(b) { a.variable != b.variable }
    }
  } by {
    if items[i] is :slot(a) { spoken_once(items, a.variable, i, j) }
  }

  items
}

proof fn spoken_once(items: [Item], variable: Variable, i: Int, j: Int) {
  require 0 <= i < j < items.size
  require items[i] is :slot(a) and a.variable == variable
  claim if items[j] is :slot(b) and b.variable == variable {
    items.count(item => item is :slot(_) and item.mentions(variable)) > 1
  }
}

fn Item.mentions(self, variable: Variable) -> Bool {
  match self {
    :token(_) => false
    :slot(slot) => slot.variable.name == variable.name
    :count(count) => count.variable.name == variable.name
  }
}

fn bad(message: Str) -> BadPhrase { BadPhrase { message } }

// A mark at the end of a word is a pause. Any other sign is pronounced, as it is in code.
fn tokens(text: Str) -> List<Token> {
  var tokens = List<Token>()
  for written in unicode.words(text) {
    (word, marks) = unicode.split_suffix_where(written, c => pause_for(c) is not none)
    for said in pronounce.words(word) { tokens.push(:word(said)) }
    for pause in marks.char_list().filter_map(pause_for) { tokens.push(:pause(pause)) }
  }

  tokens
}

fn pause_for(mark: Char) -> Pause? { Pause.all.first_where(pause => pause.mark == mark) }

// Reads what follows an opening brace, up to and including the closing one.
fn parse_braces(edit input: scan.Scanner, variables: [Variable]) -> Item {
  claim if succeeds and result is :slot(slot) { variables.has(slot.variable) }

  name = next_name(edit input).trim_prefix("?")
  variable = variables.first_where(variable => variable.name == name)
    else fail bad("the pattern has no variable {name}")

  var slot = Slot { variable }, options = List<Text>()
  while not input.eat_token("}") {
    option = next_name(edit input)
    if options.has(option) { fail bad("{option} is given twice for {name}") }
    if option is "join" | "last" | "count" and not variable.is_rest {
      fail bad("{option} is for the rest of a list, and {name} is one node")
    }

    match option {
      "in" => slot.mode = next_name(edit input)
      "folded" => slot.is_folded = true
      "operand" => slot.is_operand = true
      "spelled" => slot.is_spelled = true
      "join" => slot.join = quoted(edit input, option)
      "last" => slot.last_join = quoted(edit input, option)
      "count" => {
        singular = quoted(edit input, option)
        plural = quoted(edit input, "the singular, for the plural")
        if not options.is_empty() or not input.eat_token("}") {
          fail bad("count needs a pair of braces to itself")
        }

        return :count(Count { variable, singular, plural })
      }
      else => fail bad("{option} isn't a way to speak a variable")
    }

    options.push(option)
  }

  :slot(slot)
}

// Reads the rest of a `grouping` line. A semicolon only begins a comment outside the quotes.
pub fn parse_group_words(text: Str) -> GroupWords {
  var input = scan.new(text)
  opening = quoted(edit input, "grouping")
  closing = quoted(edit input, "the opening, for the closing")
  if input.skip_to_token() is not none | some(';') {
    fail bad("only a comment can follow a grouping's two quoted parts")
  }

  if word_count(opening) == 0 or word_count(closing) == 0 {
    fail bad("each part of a grouping needs a word")
  }

  GroupWords { opening, closing }
}

fn next_name(edit input: scan.Scanner) -> Str {
  _ = input.skip_to_token()
  name = input.eat_chars_while(c => not c.is_space() and c is not '{' | '}' | '"')
  if name.is_empty() { fail bad("expected a name or a closing brace") }
  name
}

fn quoted(edit input: scan.Scanner, after: Str) -> List<Token> {
  if not input.eat_token("\"") { fail bad("expected words in quotes after {after}") }
  text = input.eat_until('"')
  if not input.eat("\"") { fail bad("a quote is never closed") }
  tokens(text)
}
