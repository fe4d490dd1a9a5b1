// Tests budgets and places on one fixed set of rules. Its model makes up a tree and its words
// together, so it needs none of the program's code and no matching of its own. The model in
// model.tests covers any rules, but only this one tests that nothing is summarized needlessly.
import random
import ./helpers { words_in }
import ./notation

const rules = [
  `(if ?test ?then) => {then in default}, if {test in condition}`,
  `(name ?n) => {n}`,
  `(wrap ?x) => {x}`,
  `(block ?steps...) => {steps count "step" "steps"}. {steps join ", then" last "and last"}`,
  `(def (body ?x)) => function {x folded}`,
  `(comment _) => {}`,
  "mode condition",
  `(name ?n) => {n} is true`,
  "summaries",
  `(if ?test _) => a choice on {test}`,
]

// A tree as it's written, and the words of its whole reading.
data WordedTree { source: Text, words: Text }

fn draw_tree(edit rng: random.Rng, depth: Int, is_condition: Bool) -> WordedTree {
  id = "v{rng.below(1000)}"
  match rng.below(if depth == 0 { 3 } else { 10 }) {
    0 => WordedTree { source: "(name {id})", words: if is_condition { "{id} is true" } else { id } }
    1 => WordedTree { source: "\"{id} a b c d e\"", words: "quote {id} a b c d e unquote" }
    2 => WordedTree { source: "(comment {id})", words: "" }
    3 => {
      inner = draw_tree(edit rng, depth - 1, is_condition)
      WordedTree { source: "(wrap {inner.source})", words: inner.words }
    }
    4 => {
      inner = draw_tree(edit rng, depth - 1, is_condition)
      WordedTree { source: "(def (body {inner.source}))", words: "function {inner.words}" }
    }
    5 | 6 => {
      condition = draw_tree(edit rng, depth - 1, true)
      body = draw_tree(edit rng, depth - 1, false)
      WordedTree {
        source: "(if {condition.source} {body.source})",
        words: "{body.words} if {condition.words}",
      }
    }
    7 | 8 => {
      size = rng.below(6)
      var source = "(block", words = if size == 1 { "1 step" } else { "{size} steps" }
      for at in 0..size {
        step = draw_tree(edit rng, depth - 1, is_condition)
        if at > 0 {
          words.add(if at == size - 1 { " and last" } else { " then" })
        }

        words.add(" {step.words}")
        source.add(" {step.source}")
      }

      WordedTree { source: source + ")", words }
    }
    else => {
      a = draw_tree(edit rng, depth - 1, is_condition)
      b = draw_tree(edit rng, depth - 1, is_condition)
      WordedTree {
        source: "({id} {a.source} {b.source})",
        words: "{id} of {a.words} and {b.words} end {id}",
      }
    }
  }
}

// Expands every summary at one budget.
type Expander { book: Rulebook, trees: List<Tree>, budget: outline.Budget }

// Returns the words that are heard at a place, with each summary replaced by its expansion.
fn Expander.words_at(self, place: Place) -> List<Text> {
  printed = expand(@book, @trees, place, :within(@budget)) else panic("no place {place}")
  words = words_in(printed.lines[0])
  if words.size > @budget { panic("over the budget: {printed.lines[0]}") }

  // A label's words look like any others, so the outline has to say where each summary begins.
  var heard = List<Text>(), at = 0
  found = reading.read_place(@book, @trees, place) else panic("no place {place}")
  for part in outline.show(found.parts, place, :within(@budget)) {
    said = words[at..at + part.length()]
    at += said.size
    if said.size < 2 {
      heard.extend(said)
    } else {
      heard.append(@words_at(Place.read(said[said.size - 1]) else panic("not a summary: {said}")))
    }
  }

  heard + words[at..]
}

type SmallBudget = Int where 5 <= it <= 60

test "expanding every place gives the whole reading, a budget at a time" (
  seed: u32,
  budget: SmallBudget,
) {
  var rng = random.new(seed)
  drawn = [draw_tree(edit rng, 2, false), draw_tree(edit rng, 5, false)]
  trees = notation.parse_trees(drawn.map(each_one => copy each_one.source).join("\n"))
  expander = Expander { book: rulebook.parse(rules.join("\n")), trees, budget }
  spoken = speak(expander.book, trees, "default", :within(budget)).lines
  in_full = speak(expander.book, trees, "default", :everything).lines
  for at, made in drawn {
    place = Place { node: at + 1 }
    expected = words_in(made.words)
    expect words_in(in_full[at]) == expected
    expect (try expand(expander.book, trees, place, :within(budget))).lines == [copy spoken[at]]
    expect expander.words_at(place) == expected

    // Nothing is summarized without a reason.
    if expected.size <= budget and not made.source.contains("(def") {
      expect spoken[at] == in_full[at]
    }
  }
}

// Takes out every wrapper inside the tree. The other nodes keep their numbers.
fn without_wrappers(tree: Tree) -> Tree {
  :list(items) = tree.form else return tree
  Tree { ..tree, form: :list(items.map(item => without_wrappers(unwrapped(item)))) }
}

fn unwrapped(tree: Tree) -> Tree {
  if tree.kind() == "wrap" { unwrapped(tree.items()[1]) } else { tree }
}

test "wrappers change no word, label or place that's heard" (seed: u32, budget: SmallBudget) {
  var rng = random.new(seed)
  book = rulebook.parse(rules.join("\n"))
  for _ in 0..10 {
    trees = notation.parse_trees("(top {draw_tree(edit rng, 4, false).source})")
    for detail in [Detail.all_but_folded, :within(budget)] {
      expect speak(book, trees, "default", detail)
        == speak(book, [without_wrappers(trees[0])], "default", detail)
    }
  }
}
