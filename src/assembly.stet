// Puts a node's reading together from its steps, and decides whether the node can be summarized.
import ./choice { Ties }
import ./label { plain_label }
import ./outline { Part, Passage, content, summaries }
import ./phrasing { Step }
import ./place { Place }
import ./speech { Token }
import ./tree { Tree }

pub data Reading { parts: List<Part>, ties: Ties }

// A node's own words, with a passage for each subtree that's worth summarizing. A wrapper says one
// other node, and adds no word or pause.
pub data NodeReading { parts: List<Part>, is_wrapper: Bool }

// Adds the words and pauses that a step says itself.
pub fn add_words(edit parts: List<Part>, take step: Step) {
  match take step {
    :token(token) => parts.push(:token(token))
    :grouping(tokens) => parts.append(outline.token_parts(tokens))
    :child(_) => {}
  }
}

// Adds the parts that were read for a child.
pub fn add_child(edit parts: List<Part>, take inner: List<Part>, is_folded: Bool) {
  claim content(parts) == content(old parts) + content(old inner)
  claim summaries(parts) == summaries(old parts) + summaries(old inner)

  for done, part in take inner {
    invariant content(parts) == content(old parts) + content((old inner)[..done])

    parts.push(if is_folded { part.folded() } else { part })
  }
}

// Returns what stands for the node in its parent's reading. `label` is the one that a rule gives
// it.
pub fn NodeReading.into_child(take self, tree: Tree, take label: List<Token>?) -> List<Part> {
  // With no label, a wrapper is passed over. So is any node that says just one other's summary.
  if label is none and (@is_wrapper or @parts is [:passage(_)]) { return @parts }
  Passage {
    place: Place { node: tree.number },
    label: label else plain_label(tree),
    parts: @parts,
  }.into_parts()
}
