// Follows the printed place numbers through drawn rules and trees, and compares all that's heard
// with the model in model.tests.
import random
import ./helpers { words_in }
import ./model { Model, nodes_of, tie, written }
import ./notation
import ./outline { Budget, Detail }
import ./place { Place }
import ./report { Report }
import ./rulebook { Rulebook }
import ./samples { Sample }

// She knows only what's printed. She picks a new budget for each place, and a new mode for each
// "more" place.
type Listener { sample: Sample, book: Rulebook, model: Model, rng: random.Rng }

fn Listener.new(seed: u32) -> Listener {
  var rng = random.new(seed)
  sample = samples.draw(edit rng)
  Listener {
    sample,
    book: rulebook.parse(sample.rules_source),
    model: Model.new(sample.rules, sample.summaries, sample.groupings, sample.trees, sample.mode),
    rng,
  }
}

fn Listener.draw_detail(edit self) -> Detail {
  match @rng.below(6) {
    0 => :all_but_folded
    1 | 2 => :within(5 + @rng.below(3))
    else => :within(5 + @rng.below(40))
  }
}

fn Listener.speak(self, detail: Detail) -> Report {
  report.speak(@book, @sample.trees, @sample.mode, detail)
}

fn Listener.expand(self, place: Place, mode: Str, detail: Detail) -> Report {
  meant = report.place_meant(@book, mode, place)
  report.expand(@book, @sample.trees, meant, detail) else panic("no place {place}")
}

// Returns whether the place gives these words, once every summary in it has been expanded.
fn Listener.hears_at(edit self, place: Place, expected: [Text]) -> Bool {
  detail = @draw_detail()
  mode = if place.is_more() { samples.modes[@rng.below(samples.modes.size)] } else { @sample.mode }

  @hears_in(@expand(place, mode, detail).lines[0], detail, expected)
}

fn Listener.hears_in(edit self, line: Str, detail: Detail, expected: [Text]) -> Bool {
  printed = words_in(line)
  budget: Budget? = if detail is :within(words) { words } else { none }
  if budget is some(words) and printed.size > words { return false }
  @hears(printed, budget, expected)
}

fn Listener.hears(edit self, printed: [Text], budget: Budget?, expected: [Text]) -> Bool {
  at = printed.find_where(word => word == "place") else return printed == expected
  place = Place.read(printed[at + 1]) else return false
  before = printed[..at]
  after = printed[at + 2..]
  if place.is_more() {
    return after.is_empty()
      and own_words(before, ["more"], expected) is some(size)
      and @hears_at(place, expected[size..])
  }

  if @model.is_passed_over(place.node) { return false }

  // A label may be left out, but only if the summary would leave no room for "more" and its place.
  inner = @model.words(place.node)
  var labels: List<List<Text>> = [@model.label(place.node)]
  if budget is some(words) and labels[0].size + 5 > words { labels.push([]) }
  for label in labels {
    size = own_words(before, label, expected) else continue
    if expected[size..].first_items(inner.size) == inner
        and @hears_at(place, inner)
        and @hears(after, budget, expected[size + inner.size..]) {
      return true
    }
  }

  false
}

// If `printed` is the first of the expected words and then the label, returns how many those are.
fn own_words(printed: [Text], label: [Text], expected: [Text]) -> Size? {
  size = try Size.of(printed.size - label.size)
  if printed[size..] == label and printed[..size] == expected.first_items(size) {
    size
  } else {
    none
  }
}

test "expanding every printed place gives the model's reading, whatever the budgets" (seed: u32) {
  var listener = Listener.new(seed)
  detail = listener.draw_detail()
  in_full = listener.speak(:everything).lines
  for at, line in listener.speak(detail).lines {
    expected = listener.model.words(at + 1)
    expect words_in(in_full[at]) == expected
    expect listener.hears_in(line, detail, expected)
  }
}

test "any node can be expanded, even one that the rules drop or reach into" (seed: u32) {
  var listener = Listener.new(seed)
  for node in listener.rng.sample(nodes_of(listener.sample.trees), 20) {
    expect listener.hears_at(Place { node: node.number }, listener.model.words(node.number))
  }
}

// Returns each tie that's reported, as the lines of its rules and the line of its node.
fn ties_in(said: Report) -> List<(List<Int>, Int)> {
  said.warnings
    .filter(warning => warning.message.ends_with(" tie. The first is used."))
    .map(warning => (warning.message.words().filter_map(word => word.to_int()), warning.line))
}

fn Listener.is_real_tie(self, rule_lines: [Int], line: Int) -> Bool {
  nodes_of(@sample.trees).any(
    node => node.line == line
      and samples.modes.any(
        mode => tie(@sample.rules, node, mode) == rule_lines
          or tie(@sample.summaries, node, mode) == rule_lines
      )
  )
}

test "speak and expand report each tie that they meet once, and no false one" (seed: u32) {
  var listener = Listener.new(seed)
  detail = listener.draw_detail()
  model = listener.model
  runs = [
    (listener.speak(detail), model.ties(1) + model.ties(2)),
    (listener.expand(Place { node: 2 }, listener.sample.mode, detail), model.ties(2)),
  ]
  for (said, expected) in runs {
    reported = ties_in(said)
    for lines in expected { expect reported.count(found => found.0 == lines) == 1 }
    for (lines, line) in reported { expect listener.is_real_tie(lines, line) }
  }
}

test "a tree is reported just if it differs from the first that has the same words" (seed: u32) {
  listener = Listener.new(seed)
  sample = listener.sample

  // The subtrees of one sample are alike, so some of them often sound the same.
  sources = nodes_of(sample.trees).first_items(30).map(node => written(node))
  trees = notation.parse_trees(sources.join("\n"))
  model = Model.new(sample.rules, sample.summaries, sample.groupings, trees, sample.mode)
  words = trees.map(tree => model.words(tree.number))
  var expected = List<Text>()
  for at, source in sources {
    first = try words.find(words[at])
    if sources[first] != source {
      expected.push("tree {at + 1} sounds the same as tree {first + 1}, on line {first + 1}.")
    }
  }

  warnings = report.speak(listener.book, trees, sample.mode, :within(5)).warnings
  expect warnings.map(warning => copy warning.message).filter(text => text.starts_with("tree"))
    == expected
}

fn without_ranks(rules_source: Str) -> Text {
  rules_source.lines()
    .map(line => {
      (start, some(phrase)) = line.cut_text("=>") else return copy line
      "{start.cut_text(" rank ").0} =>{phrase.replace(" operand", "")}"
    })
    .join("\n")
}

test "ranks only add grouping words, and each opening has its closing" (seed: u32) {
  listener = Listener.new(seed)
  sample = listener.sample
  ranked = listener.speak(:everything)
  book = rulebook.parse(without_ranks(sample.rules_source))
  unranked = report.speak(book, sample.trees, sample.mode, :everything)
  expect ties_in(ranked) == ties_in(unranked)
  for at, line in ranked.lines {
    var others = List<Text>(), depth = 0
    for word in words_in(line) {
      match word {
        "open" => depth += 1
        "close" => depth -= 1
        else => if not samples.modes.has(word) { others.push(word) }
      }

      expect depth >= 0
    }

    expect depth == 0 and others == words_in(unranked.lines[at])
  }
}

fn pauses_in(line: Str) -> List<Char> { line.char_list().filter(c => c is ',' | '.') }

test "spelling changes no tie and no pause" (seed: u32) {
  listener = Listener.new(seed)
  sample = listener.sample
  spelled = listener.speak(:everything)
  book = rulebook.parse(sample.rules_source.replace(" spelled", ""))
  unspelled = report.speak(book, sample.trees, sample.mode, :everything)
  expect ties_in(spelled) == ties_in(unspelled)
  for at, line in spelled.lines { expect pauses_in(line) == pauses_in(unspelled.lines[at]) }
}
