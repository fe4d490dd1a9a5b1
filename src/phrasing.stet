// Decides how one node is phrased: its own words, and where its parts are spoken among them.
import ./phrase { Item, Slot }
import ./pronounce
import ./rank { Operand, Rank }
import ./speech { Token }
import ./tree { Tree }

// A node passes its voice on to all that it speaks, unless a slot changes it.
pub data Voice { mode: Text, is_spelled: Bool = false }

fn Voice.in_slot(self, slot: Slot) -> Voice {
  Voice { mode: slot.mode else @mode, is_spelled: @is_spelled or slot.is_spelled }
}

// All that the rules above a node decide about its reading.
pub data Context { voice: Voice, operand: Operand? = none }

// Returns the context of a whole tree.
pub fn Context.starting_in(mode: Str) -> Context {
  // Other claims call this, so they wouldn't notice if a tree began spelled or as an operand.
  claim result.voice.mode == mode and not result.voice.is_spelled and result.operand is none

  Context { voice: Voice { mode } }
}

pub fn Context.groups(self, rank: Rank) -> Bool {
  @operand is some(operand) and operand.needs_group(rank)
}

// A subtree that a phrase speaks.
pub data Child {
  tree: read Tree,
  context: Context,
  is_folded: Bool = false,
  is_in_operand_slot: Bool = false,
}

pub type Step =
  | token(Token)
  | child(Child)
  | grouping(List<Token>)  // the opening or the closing of a group

// Fills in the phrase of a rule that matches the tree.
pub fn rule_steps(items: [Item], tree: Tree, voice: Voice) -> List<Step> {
  from tree

  // Every node of each slot is spoken, once and in order.
  claim children(result) == items.flat_map(item => slot_nodes(item, tree))
  claim every item in items { is_spoken_in(result, item, tree, voice) }
  claim are_unranked(result)
  claim if voice.is_spelled or not asks_to_spell(items) { have_spelling(result, voice.is_spelled) }

  var steps = List<Step>()
  for item in items {
    match item {
      :token(token) => steps.push(:token(token))
      :count(count) => {
        size = count.variable.nodes_in(tree).size
        steps.push(word("{size}"))
        add_tokens(edit steps, if size == 1 { count.singular } else { count.plural })
      }
      :slot(slot) => {
        nodes = slot.variable.nodes_in(tree)
        spec before = steps
        for at, node in nodes {
          invariant children(steps) == children(before) + nodes[..at]
          invariant every earlier in nodes[..at] { has_slot_node(steps, slot, earlier, voice) }

          add_tokens(edit steps, slot.join_before(at, nodes.size))
          steps.push(:child(Child {
            tree: node,
            context: Context { voice: voice.in_slot(slot) },
            is_folded: slot.is_folded,
            is_in_operand_slot: slot.is_operand,
          }))
        }
      }
    }
  }

  steps
}

// Speaks every item of a list, and where the list ends, as in "max of a and b, end max".
pub fn plain_steps(tree: Tree, voice: Voice) -> List<Step> {
  from tree

  // Each item is spoken once and in order, apart from the kind, which is spoken as the name.
  claim children(result) == if tree.kind() is none { tree.items() } else { tree.items()[1..] }

  claim are_unranked(result)
  claim have_spelling(result, voice.is_spelled)

  // Even a leaf or an empty list makes a sound.
  claim result.first() is some(:token(:word(_)))

  claim if tree.form is :leaf(leaf) {
    if voice.is_spelled {
      are_words(result, pronounce.spelled_leaf_words(leaf))
    } else {
      are_words(result, pronounce.leaf_words(leaf))
    }
  }

  if tree.form is :leaf(leaf) {
    words = if voice.is_spelled {
      pronounce.spelled_leaf_words(leaf)
    } else {
      pronounce.leaf_words(leaf)
    }

    return word_steps(words)
  }

  name = word_steps(pronounce.words(tree.kind() else "group"))
  parts = if tree.kind() is none { tree.items() } else { tree.items()[1..] }
  if parts.is_empty() { return name + [word("of"), word("nothing")] }

  var steps = copy name
  for at, part in parts {
    invariant children(steps) == parts[..at]

    steps.push(word(if at == 0 { "of" } else { "and" }))
    steps.push(:child(Child { tree: part, context: Context { voice } }))
  }

  steps + [:token(:pause(:comma)), word("end")] + name + [:token(:pause(:comma))]
}

spec fn are_words(steps: [Step], words: [Text]) -> Bool {
  steps.size == words.size
    and every at, text in words { steps[at] is :token(:word(said)) and said == text }
}

pub spec fn asks_to_spell(items: [Item]) -> Bool {
  any item in items { item is :slot(slot) and slot.is_spelled }
}

// All the nodes of the steps are spelled, or none of them is.
pub spec fn have_spelling(steps: [Step], is_spelled: Bool) -> Bool {
  every step in steps {
    if step is :child(child) { child.context.voice.is_spelled == is_spelled }
  }
}

// Only a rank can add a group, or make a node an operand.
pub spec fn are_unranked(steps: [Step]) -> Bool {
  every step in steps {
    match step {
      :token(_) => true
      :child(child) => child.context.operand is none
      :grouping(_) => false
    }
  }
}

pub spec fn children(steps: [Step]) -> [Tree] {
  steps.flat_map(step => if step is :child(child) { [child.tree] } else { [] })
}

pub spec fn slot_nodes(item: Item, tree: Tree) -> [Tree] {
  :slot(slot) = item else return []
  tree.nodes_at(slot.variable.route, slot.variable.is_rest)
}

// The steps have the phrase's own word or pause, or each node of its slot.
spec fn is_spoken_in(steps: [Step], item: Item, tree: Tree, voice: Voice) -> Bool {
  match item {
    :token(token) => steps.has(:token(token))
    :slot(slot) => every node in slot_nodes(item, tree) { has_slot_node(steps, slot, node, voice) }
    :count(_) => true
  }
}

// The node is in the mode that its slot names. It's spelled if the slot says so, or if the whole
// tree is.
spec fn has_slot_node(steps: [Step], slot: Slot, node: Tree, voice: Voice) -> Bool {
  steps.has(:child(Child {
    tree: node,
    context: Context {
      voice: Voice {
        mode: slot.mode else voice.mode,
        is_spelled: voice.is_spelled or slot.is_spelled,
      },
    },
    is_folded: slot.is_folded,
    is_in_operand_slot: slot.is_operand,
  }))
}

fn add_tokens(edit steps: List<Step>, tokens: [Token]) {
  claim children(steps) == children(old steps)
  claim every step in old steps { steps.has(step) }
  claim if are_unranked(old steps) { are_unranked(steps) }

  for token in tokens { steps.push(:token(token)) }
}

fn word(take text: Text) -> Step { :token(:word(text)) }

fn word_steps(take words: List<Text>) -> List<Step> {
  claim children(result).is_empty()

  words.map(text => word(text))
}
