// A slow, plain model of the rule language, written from README.md. It takes trees from the
// program's reader, and shares no other code with it. It leaves out budgets, and only uses pauses
// to tell whether a rule is a wrapper. listener.tests compares the program with it, on rules and
// trees that samples.tests draws. report.tests has a smaller model, for one fixed set of rules.
import ./tree { Leaf, Tree }

pub data Slot {
  name: Text,
  mode: Text?,
  is_folded: Bool,
  is_joined: Bool,
  is_operand: Bool,
  is_spelled: Bool,
}

pub type Piece = word(Text) | pause(Text) | slot(Slot) | count(Text)
pub data Rank { level: Int, side: Text }
pub data ModelRule { line: Int, mode: Text, pattern: Tree, rank: Rank?, phrase: List<Piece> }

// The opening and closing words of each mode that has its own.
pub type Groupings = Map<Text, (Text, Text)>

pub fn nodes_of(trees: [Tree]) -> List<Tree> {
  var nodes = List<Tree>()
  for tree in trees {
    nodes.push(tree)
    if tree.form is :list(items) { nodes.append(nodes_of(items)) }
  }

  nodes
}

pub fn written(tree: Tree) -> Text {
  match tree.form {
    :leaf(:symbol(name)) => name
    :leaf(:string(text)) => "\"{text}\""
    :list(items) => "({items.map(item => written(item)).join(" ")})"
  }
}

type Bindings = Map<Text, List<Tree>>

fn bindings(pattern: Tree, tree: Tree) -> Bindings? {
  var found = Bindings()
  if bind(pattern, tree, edit found) { found } else { none }
}

fn bind(pattern: Tree, tree: Tree, edit found: Bindings) -> Bool {
  text = written(pattern)
  if text == "_" { return true }
  if text.strip_prefix("?") is some(name) {
    return written(found.get_or_insert(name, [tree])[0]) == written(tree)
  }

  :list(parts) = pattern.form else return text == written(tree)
  :list(items) = tree.form else return false
  for at, part in parts {
    if written(part).strip_suffix("...") is some(rest) {
      if rest != "_" { found[rest[1..]] = items[at..] }
      return true
    }

    if at == items.size or not bind(part, items[at], edit found) { return false }
  }

  items.size == parts.size
}

// Returns a tree that the pattern matches by no accident. Each variable is a symbol of its own, and
// the rest of each list has `extra` more of those.
fn instance(pattern: Tree, name: Str, extra: Int) -> Tree {
  :list(parts) = pattern.form else {
    return if written(pattern) == "_" {
      Tree { form: :leaf(:symbol(name)), line: 0 }
    } else {
      pattern
    }
  }

  var items = List<Tree>()
  for at, part in parts {
    if written(part).ends_with("...") {
      for n in 0..extra {
        items.push(Tree { form: :leaf(:symbol("{name}+{n}")), line: 0 })
      }
    } else {
      items.push(instance(part, "{name}/{at}", extra))
    }
  }

  Tree { form: :list(items), line: 0 }
}

fn includes(wide: Tree, narrow: Tree) -> Bool {
  [0, 1].all(extra => bindings(wide, instance(narrow, "#", extra)) is not none)
}

fn best(rules: [ModelRule], tree: Tree, mode: Str) -> List<ModelRule> {
  matching = rules.filter(
    rule => (rule.mode == mode or rule.mode == "default")
      and bindings(rule.pattern, tree) is not none
  )
  unbeaten = matching.filter(
    rule => not matching.any(
      rival => includes(rule.pattern, rival.pattern) and not includes(rival.pattern, rule.pattern)
    )
  )
  if unbeaten.any(rule => rule.mode == mode) {
    unbeaten.filter(rule => rule.mode == mode)
  } else {
    unbeaten
  }
}

// Returns the lines of the rules that tie on a node, if any do.
pub fn tie(rules: [ModelRule], tree: Tree, mode: Str) -> List<Int>? {
  lines = best(rules, tree, mode).map(rule => rule.line)
  if lines.size > 1 { lines } else { none }
}

// A node is grouped if it has a rank of at most `limit`, which is 0 in an ordinary slot. `spells`
// is whether its own slot says `spelled`.
type Said = word(Text) | pause | leaf(Leaf) | node(tree: Tree, mode: Text, limit: Int, spells: Bool)

fn said(text: Str) -> List<Said> { text.words().map(word => Said.word(word)) }

fn by_rule(rules: [ModelRule], tree: Tree, mode: Str) -> List<Said>? {
  winners = best(rules, tree, mode)
  rule = try winners.first()
  found = try bindings(rule.pattern, tree)
  var all = List<Said>(), operands = List<Int>()
  for piece in rule.phrase {
    match piece {
      :word(word) => all.push(:word(word))
      :pause(_) => all.push(:pause)
      :count(name) => all += said(found[name].size.with_noun("item", "items"))
      :slot(slot) => for at, node in found[slot.name] {
        if slot.is_joined and at > 0 {
          all += said(if at + 1 == found[slot.name].size { "and last" } else { "then" })
        }

        if slot.is_operand { operands.push(all.size) }
        all.push(:node(node, slot.mode else mode, 0, slot.is_spelled))
      }
    }
  }

  rank = rule.rank else return all
  spared = match rank.side {
    "left" => operands.first()
    "right" => operands.last()
    else => none
  }

  for at in operands {
    if edit all[at] is :node(_, _, limit, _) {
      limit = if at == spared { rank.level - 1 } else { rank.level }
    }
  }

  all
}

// The samples have no other kinds.
fn kind(tree: Tree) -> Text? {
  :list(items) = tree.form else return none
  first = written(try items.first())
  if first is "a" | "b" | "Cd" | "f" | "g" { first } else { none }
}

fn leaf_words(leaf: Leaf, is_spelled: Bool) -> List<Text> {
  line = match leaf {
    :symbol(name) => sounded(name, is_spelled)
    :string(text) => "quote {sounded(text, is_spelled)} unquote"
  }

  line.words().map(word => copy word)
}

// The samples have no other signs or capitals.
fn sounded(text: Str, is_spelled: Bool) -> Text {
  var line = ""
  for c in text.chars {
    line.add(match c {
      '-' => " minus "
      '_' => " underscore "
      ' ' if is_spelled => " space "
      'A'..='Z' if is_spelled => " cap {c} "
      else => if is_spelled { " {c} " } else { "{c}" }
    })
  }

  line
}

fn plainly(tree: Tree, mode: Str) -> List<Said> {
  match tree.form {
    :leaf(leaf) => [:leaf(leaf)]
    :list(items) => {
      name = kind(tree) else "group"
      parts = items[(if kind(tree) is none { 0 } else { 1 })..]
      if parts.is_empty() { return said("{name} of nothing") }

      var all = said("{name} of")
      for at, part in parts {
        if at > 0 { all.push(:word("and")) }
        all.push(:node(part, mode, 0, false))
      }

      all + said("end {name}")
    }
  }
}

pub type Model {
  rules: List<ModelRule>,
  summaries: List<ModelRule>,
  groupings: Groupings,
  nodes: Map<Int, Tree>,
  modes: Map<Int, Text> = Map(),    // by place number
  speakers: Map<Int, Int> = Map(),  // the place whose rule decided each one's mode, if any did
  spelled: Set<Int> = Set(),
}

pub fn Model.new(
  rules: [ModelRule],
  summaries: [ModelRule],
  groupings: Groupings,
  trees: [Tree],
  mode: Str,
) -> Model {
  nodes = Map.of(nodes_of(trees), node => (node.number, node))
  var model = Model { rules, summaries, groupings, nodes }
  for tree in trees { model.set_all_modes(tree, mode, false) }
  model
}

// A node that nothing above it speaks has its parent's mode and spelling.
fn Model.set_all_modes(edit self, tree: Tree, parent_mode: Str, is_spelled: Bool) {
  @set_mode(tree, parent_mode, is_spelled)
  if tree.form is :list(items) {
    for item in items {
      @set_all_modes(item, @modes[tree.number], @spelled.has(tree.number))
    }
  }
}

fn Model.set_mode(edit self, tree: Tree, mode: Str, is_spelled: Bool) {
  if @modes.has(tree.number) { return }
  @modes[tree.number] = mode
  if is_spelled { @spelled.add(tree.number) }
  for piece in @phrase(tree, mode) {
    if piece is :node(node, its_mode, _, spells) and not @modes.has(node.number) {
      @speakers[node.number] = tree.number
      @set_mode(node, its_mode, is_spelled or spells)
    }
  }
}

fn Model.phrase(self, tree: Tree, mode: Str) -> List<Said> {
  by_rule(@rules, tree, mode) else plainly(tree, mode)
}

fn Model.rank(self, tree: Tree, mode: Str) -> Int? {
  winners = best(@rules, tree, mode)
  (try (try winners.first()).rank).level
}

fn Model.wrapped(self, tree: Tree, mode: Str) -> (Tree, Text)? {
  [:node(node, its_mode, _, _)] = @phrase(tree, mode) else return none
  if @rank(tree, mode) is none { (node, its_mode) } else { none }
}

// A node that only wraps another, and has no summary rule, is never summarized.
pub fn Model.is_passed_over(self, place: Int) -> Bool {
  @wrapped(@nodes[place], @modes[place]) is not none
    and best(@summaries, @nodes[place], @modes[place]).is_empty()
}

// Returns the node that becomes an operand in this one's place, and its mode.
fn Model.unwrap(self, tree: Tree, mode: Str) -> (Tree, Text) {
  (node, its_mode) = @wrapped(tree, mode) else return (tree, mode)
  @unwrap(node, its_mode)
}

// The same, with each node in the mode of its place.
fn Model.unwrap_place(self, place: Int) -> Int {
  (node, _) = @wrapped(@nodes[place], @modes[place]) else return place
  @unwrap_place(node.number)
}

// Looks up through any wrappers, for the slot that decides whether a place is grouped.
fn Model.limit(self, place: Int) -> Int {
  above = @speakers.get(place) else return 0
  if @wrapped(@nodes[above], @modes[above]) is not none { return @limit(above) }
  for piece in @phrase(@nodes[above], @modes[above]) {
    if piece is :node(node, _, limit, _) and node.number == place { return limit }
  }

  panic("its speaker speaks it")
}

fn Model.is_grouped(self, tree: Tree, mode: Str, limit: Int) -> Bool {
  @rank(tree, mode) is some(rank) and rank <= limit
}

fn Model.grouped(self, words: [Text], tree: Tree, mode: Str, limit: Int) -> List<Text> {
  if not @is_grouped(tree, mode, limit) { return words }
  (opening, closing) = @groupings.get(mode) else @groupings.get("default") else ("open", "close")
  "{opening} {words.join(" ")} {closing}".words().map(word => copy word)
}

fn Model.in_full(self, phrase: [Said], is_spelled: Bool) -> List<Text> {
  var words = List<Text>()
  for piece in phrase {
    match piece {
      :word(word) => words.push(word)
      :pause => {}
      :leaf(leaf) => words += leaf_words(leaf, is_spelled)
      :node(node, mode, limit, spells) => {
        (operand, its_mode) = @unwrap(node, mode)
        inside = @in_full(@phrase(node, mode), is_spelled or spells)
        words += @grouped(inside, operand, its_mode, limit)
      }
    }
  }

  words
}

// Returns the whole reading of a place, or what's heard for it inside a slot that says `spelled`.
pub fn Model.words(self, place: Int, is_in_spelled_slot: Bool = false) -> List<Text> {
  is_spelled = is_in_spelled_slot or @spelled.has(place)
  words = @phrase(@nodes[place], @modes[place]).flat_map(piece => match piece {
    :word(word) => [word]
    :pause => []
    :leaf(leaf) => leaf_words(leaf, is_spelled)
    :node(node, _, limit, spells) => @slot_words(node.number, limit, is_spelled or spells)
  })

  @grouped(words, @nodes[place], @modes[place], @limit(place))
}

// A group that the slot needs is heard, even if the operand's own place doesn't have it.
fn Model.slot_words(self, place: Int, limit: Int, is_spelled: Bool) -> List<Text> {
  words = @words(place, is_spelled)
  operand = @unwrap_place(place)
  if @is_grouped(@nodes[operand], @modes[operand], @limit(operand)) { return words }
  @grouped(words, @nodes[operand], @modes[operand], limit)
}

pub fn Model.label(self, place: Int) -> List<Text> {
  node = @nodes[place]
  if by_rule(@summaries, node, @modes[place]) is some(phrase) {
    words = @in_full(phrase, @spelled.has(place))
    if words.size <= 12 { return words }
  }

  match node.form {
    :leaf(:symbol(_)) => ["name"]
    :leaf(:string(_)) => ["string"]
    :list(_) => [kind(node) else "group"]
  }
}

// Returns the ties that decide the words or the label of a place, or of any that it speaks.
pub fn Model.ties(self, place: Int) -> List<List<Int>> {
  var ties = List<List<Int>>()
  if tie(@rules, @nodes[place], @modes[place]) is some(lines) { ties.push(lines) }
  if tie(@summaries, @nodes[place], @modes[place]) is some(lines) { ties.push(lines) }
  for piece in @phrase(@nodes[place], @modes[place]) {
    if piece is :node(node, _, _, _) { ties += @ties(node.number) }
  }

  ties
}
