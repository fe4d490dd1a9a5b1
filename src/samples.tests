// Makes up trees, and rules that often match them, to compare the program with model.tests.
import random
import ./helpers { tree_of }
import ./model { Groupings, ModelRule, Piece, Rank, nodes_of, written }
import ./notation
import ./tree { Tree }

pub const modes: List<Text> = ["default", "first", "second"]

// Two trees and some rules, both as they're written and as the model takes them.
pub data Sample {
  source: Text,
  trees: List<Tree>,
  rules_source: Text,
  rules: List<ModelRule>,
  summaries: List<ModelRule>,
  groupings: Groupings,
  mode: Text,  // the one that each tree starts in
}

pub fn draw(edit rng: random.Rng) -> Sample {
  source = "{draw_tree(edit rng, 2)}\n{draw_tree(edit rng, 4)}"
  trees = notation.parse_trees(source)
  nodes = nodes_of(trees)
  var lines: List<Text> = ["mode first", "mode second"]
  var rules = List<ModelRule>(), summaries = List<ModelRule>()
  groupings = add_groupings(edit rng, edit lines)
  has_ranks = rng.below(5) > 0
  for _ in 0..rng.below(12) {
    mode = pick(edit rng, modes)
    lines.push("mode {mode}")
    rank = if has_ranks { draw_rank(edit rng) } else { none }
    rules.push(add_rule(edit rng, edit lines, mode, rank, nodes))
  }

  lines.push("summaries")
  for _ in 0..rng.below(4) {
    summaries.push(add_rule(edit rng, edit lines, "default", none, nodes))
  }

  Sample {
    source,
    trees,
    rules_source: lines.join("\n"),
    rules,
    summaries,
    groupings,
    mode: pick(edit rng, modes),
  }
}

fn pick(edit rng: random.Rng, choices: [Text]) -> Text { choices[rng.below(choices.size)] }

fn add_groupings(edit rng: random.Rng, edit lines: List<Text>) -> Groupings {
  var groupings = Groupings()
  for mode in modes {
    if rng.below(2) == 0 { continue }
    lines += ["mode {mode}", "grouping \"open {mode}\" \", close {mode},\""]
    groupings[mode] = ("open {mode}", "close {mode}")
  }

  groupings
}

// There are few levels, so that ranks are often equal.
fn draw_rank(edit rng: random.Rng) -> Rank? {
  if rng.below(4) == 0 { return none }
  Rank { level: 1 + rng.below(3), side: pick(edit rng, ["", "left", "right"]) }
}

// Items are often doubled, so that a pattern with a repeated variable can match.
fn draw_tree(edit rng: random.Rng, depth: Int) -> Text {
  if depth == 0 or rng.below(7) == 0 {
    return pick(edit rng, ["a", "b", "Cd", "7", `"s t u v"`, `"s-t u_v"`])
  }

  var items = List<Text>()
  if rng.below(6) > 0 { items.push(pick(edit rng, ["f", "g"])) }
  for _ in 0..rng.below(4) {
    item = draw_tree(edit rng, depth - 1)
    for _ in 0..(if rng.below(5) == 0 { 2 } else { 1 }) { items.push(item) }
  }

  "\n({items.join(" ")})"
}

// `code` is the node that it was made from, or none for the rest of a list.
data Variable { name: Text, code: Text? }

// Makes a rule that matches one of the nodes.
fn add_rule(
  edit rng: random.Rng,
  edit lines: List<Text>,
  mode: Str,
  rank: Rank?,
  nodes: [Tree],
) -> ModelRule {
  line = lines.size + 1
  lists = nodes.filter(node => node.form is :list(_))
  choices = if lists.is_empty() or rng.below(6) == 0 { nodes } else { lists }
  var variables = List<Variable>()
  pattern = draw_pattern(edit rng, choices[rng.below(choices.size)], 0, edit variables)

  var phrase = List<Piece>()
  for variable in variables {
    is_rest = variable.code is none
    is_counted = is_rest and rng.below(3) == 0
    if is_counted { phrase.push(:count(variable.name)) }
    if is_counted and rng.below(3) == 0 { continue }
    phrase.push(:slot(model.Slot {
      name: variable.name,
      mode: if rng.below(2) == 0 { pick(edit rng, modes) } else { none },
      is_folded: rng.below(6) == 0,
      is_joined: is_rest and rng.below(2) == 0,
      is_operand: rank is not none and rng.below(4) > 0,
      is_spelled: rng.below(5) == 0,
    }))
  }

  // With no words, the rule is a wrapper, or drops its node.
  for at in 0..rng.below(3) { phrase.push(:word("rule{line}word{at}")) }
  rng.shuffle(edit phrase)
  for at in reverse 0..phrase.size {
    if rng.below(2) == 0 { phrase.insert(at + 1, :pause(pick(edit rng, [",", "."]))) }
  }

  text = phrase.map(piece => piece_text(piece)).join(" ").replace(" ,", ",").replace(" .", ".")
  rank_text = rank.map(its => "rank {its.level} {its.side}") else ""
  lines.push("{pattern} {rank_text} => \{} {text}")
  ModelRule { line, mode, pattern: tree_of(pattern), rank, phrase }
}

fn draw_pattern(
  edit rng: random.Rng,
  node: Tree,
  depth: Int,
  edit variables: List<Variable>,
) -> Text {
  code = written(node)
  if variables.first_where(variable => variable.code == code) is some(earlier)
      and rng.below(3) > 0 {
    return "?{earlier.name}"
  }

  if rng.below(12) == 0 { return "_" }
  if depth > 0 and (depth == 3 or rng.below(3) > 0) {
    name = "v{variables.size}"
    variables.push(Variable { name, code })
    return "?{name}"
  }

  :list(items) = node.form else return code
  is_open = rng.below(2) == 0
  var parts = List<Text>()
  for at in 0..(if is_open { rng.below(items.size + 1) } else { items.size }) {
    keeps_kind = at == 0 and node.kind() is not none and rng.below(4) > 0
    parts.push(
      if keeps_kind {
        written(items[0])
      } else {
        draw_pattern(edit rng, items[at], depth + 1, edit variables)
      }
    )
  }

  if is_open and rng.below(4) == 0 {
    parts.push("_...")
  } else if is_open {
    name = "v{variables.size}"
    variables.push(Variable { name, code: none })
    parts.push("?{name}...")
  }

  "({parts.join(" ")})"
}

fn piece_text(piece: Piece) -> Text {
  match piece {
    :word(word) => word
    :pause(mark) => mark
    :count(name) => "\{{name} count \"item\" \"items\"}"
    :slot(slot) => {
      var text = "\{{slot.name}"
      if slot.mode is some(mode) { text.add(" in {mode}") }
      if slot.is_operand { text.add(" operand") }
      if slot.is_spelled { text.add(" spelled") }
      if slot.is_folded { text.add(" folded") }
      if slot.is_joined { text.add(` join ", then" last "and last"`) }
      text + "}"
    }
  }
}
