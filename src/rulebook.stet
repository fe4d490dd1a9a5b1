// Reads a file of rules. A rule is a pattern, perhaps a rank, an arrow, and a phrase that runs to
// the end of the line. Any other line is a setting, such as `mode overview`.
import ./notation { Mistake }
import ./outline { Budget }
import ./pattern { Pattern }
import ./phrase { GroupWords }
import ./pronounce
import ./rank { Level, Rank, Side }
import ./rule { Rule, default_mode }
import ./sound { Homophones }
import ./tree { Tree }

pub type Rulebook {
  pub readonly rules: List<Rule> = [],
  pub readonly summaries: List<Rule> = [],  // these word the labels of summaries, in every mode
  pub readonly modes: List<Text> = [default_mode],
  pub readonly homophones: Homophones = Homophones.new(),
  budgets: Map<Text, Budget> = Map(),
  groupings: Map<Text, GroupWords> = Map(),
}

// Returns the budget for a tree that starts in this mode.
pub fn Rulebook.budget(self, mode: Str) -> Budget? {
  @budgets.get(mode) else @budgets.get(default_mode)
}

// Returns the words for a grouped node that's spoken in this mode.
pub fn Rulebook.group_words(self, mode: Str) -> GroupWords {
  @groupings.get(mode) else @groupings.get(default_mode) else GroupWords {}
}

// `mode` and `is_in_summaries` say which section of the file is being read.
type Parser {
  book: Rulebook = Rulebook {},
  mode: Text = default_mode,
  is_in_summaries: Bool = false,
  homophone_pairs: List<HomophonePair> = [],
}

data HomophonePair { line: Int, first: Text, other: Text }

pub fn parse(source: Str) -> Rulebook {
  var reader = notation.Reader.new(source), parser = Parser {}
  while reader.has_more() {
    start = reader.tree()
    rest = reader.rest_of_line().trim()
    (before, after) = rest.cut_text("=>")
    if after is some(text) and before.is_empty() {
      parser.add_rule(start, none, text)
    } else if after is some(text) and rank_values(before) is some(values) {
      parser.add_rule(start, parser.parse_rank(start.line, values), text)
    } else {
      parser.apply_setting(start, rest)
    }
  }

  for rule in parser.book.rules { parser.book.check_modes(rule) }
  for rule in parser.book.summaries { parser.book.check_modes(rule) }
  for pair in parser.homophone_pairs { parser.book.check_homophones(pair) }
  parser.book
}

// Returns the words between `rank` and an arrow. An arrow in a comment makes no rule, since
// `mode rank ; a => b` names a mode.
fn rank_values(before_arrow: Str) -> List<Str>? {
  words = before_arrow.words().list()
  if words.first() != "rank" or before_arrow.has(';') { none } else { words[1..] }
}

fn Parser.parse_rank(self, line: Int, values: [Str]) -> Rank {
  if @is_in_summaries {
    fail Mistake { line, message: "a summary rule can't have a rank" }
  }

  level = parse_level(values)
    else fail Mistake { line, message: "a rank is a whole number from 1 to 999" }
  match values {
    [_] => Rank { level }
    [_, word] if Side.from_name(word) is some(side) => Rank { level, spared_side: side }
    else => fail Mistake { line, message: "only left or right can follow a rank's number" }
  }
}

fn parse_level(values: [Str]) -> Level? { Level.of(try (try values.first()).to_u64()) }

fn Parser.add_rule(edit self, written: Tree, rank: Rank?, text: Str) {
  pattern = Pattern.new(written)
  rule = Rule.new(written.line, @mode, pattern, rank, text) catch e {
    fail Mistake { line: written.line, message: e.message }
  }

  edit section = if @is_in_summaries { @book.summaries } else { @book.rules }
  section.push(rule)
}

fn Parser.apply_setting(edit self, start: Tree, rest: Str) {
  line = start.line
  values = rest.cut(';').0.words().list()
  match start.form {
    :leaf(:symbol("mode")) => @begin_mode(line, values)
    :leaf(:symbol("summaries")) if values.is_empty() => @begin_summaries()
    :leaf(:symbol("homophones")) => @add_homophones(line, values)
    :leaf(:symbol("budget")) => @set_budget(line, values)
    :leaf(:symbol("grouping")) => @set_grouping(line, rest)
    else => fail Mistake {
      line,
      message: "expected an arrow, equals greater than, after the pattern",
    }
  }
}

fn Parser.begin_mode(edit self, line: Int, values: [Str]) {
  [name] = values else fail Mistake { line, message: "a mode needs a name of one word" }
  @mode = name
  @is_in_summaries = false
  _ = @book.modes.push_unique(name)
}

fn Parser.begin_summaries(edit self) {
  @mode = default_mode
  @is_in_summaries = true
}

fn Parser.add_homophones(edit self, line: Int, words: [Str]) {
  if words.size < 2 or words.any(word => pronounce.words(word) != [copy word]) {
    fail Mistake { line, message: "homophones are two or more plain words, with spaces between" }
  }

  for word in words[1..] {
    @book.homophones.add(words[0], word)
    @homophone_pairs.push(HomophonePair { line, first: words[0], other: word })
  }
}

fn Parser.set_budget(edit self, line: Int, values: [Str]) {
  @check_mode_setting(line, "budget", is_set: @book.budgets.has(@mode))
  @book.budgets[@mode] = parse_budget(values)
    else fail Mistake { line, message: "a budget is a number of words, at least 5" }
}

// This takes the whole text, since a semicolon inside its quotes doesn't begin a comment.
fn Parser.set_grouping(edit self, line: Int, text: Str) {
  @check_mode_setting(line, "grouping", is_set: @book.groupings.has(@mode))
  @book.groupings[@mode] = phrase.parse_group_words(text) catch e {
    fail Mistake { line, message: e.message }
  }
}

// A mode's setting has to stand under that mode, and only once.
fn Parser.check_mode_setting(self, line: Int, setting: Str, is_set: Bool) {
  if @is_in_summaries {
    fail Mistake { line, message: "a {setting} belongs under a mode, not among the summaries" }
  }

  if is_set {
    fail Mistake { line, message: "mode {@mode} already has a {setting}" }
  }
}

fn parse_budget(values: [Str]) -> Budget? {
  [digits] = values else return none
  Budget.of(try digits.to_int())
}

// A misspelled mode would otherwise quietly use the default rules.
fn Rulebook.check_modes(self, rule: Rule) {
  for item in rule.phrase {
    if item is :slot(slot) and slot.mode is some(mode) and not @modes.has(mode) {
      fail Mistake { line: rule.line, message: "there is no mode {mode}" }
    }
  }
}

// Sounds are compared piece by piece, so b4 and be4 would otherwise quietly stay apart.
fn Rulebook.check_homophones(self, pair: HomophonePair) {
  if @homophones.sound_of([:word(pair.first)]) != @homophones.sound_of([:word(pair.other)]) {
    fail Mistake {
      line: pair.line,
      message: "{pair.first} and {pair.other} can't be matched as whole words. List their letters and digits separately",
    }
  }
}
