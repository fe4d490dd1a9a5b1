// Decides how one node is phrased: its own words, and where its parts are spoken among them.
import ./pronounce
import ./speech { Token }
import ./tree { Tree }

// A subtree that a phrase speaks.
pub data Child { tree: read Tree }

pub type Step = token(Token) | child(Child)

// Speaks every item of a list, and where the list ends, as in "max of a and b, end max".
pub fn plain_steps(tree: Tree) -> List<Step> {
  if tree.form is :leaf(leaf) { return word_steps(pronounce.leaf_words(leaf)) }

  name = word_steps(pronounce.words(tree.kind() else "group"))
  parts = if tree.kind() is none { tree.items() } else { tree.items()[1..] }
  if parts.is_empty() { return name + [word("of"), word("nothing")] }

  var steps = copy name
  for at, part in parts {
    steps.push(word(if at == 0 { "of" } else { "and" }))
    steps.push(:child(Child { tree: part }))
  }

  steps + [:token(:pause(:comma)), word("end")] + name + [:token(:pause(:comma))]
}

fn word(take text: Text) -> Step { :token(:word(text)) }

fn word_steps(take words: List<Text>) -> List<Step> { words.map(text => word(text)) }
