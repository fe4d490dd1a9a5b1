// Words the labels of summaries, as in the "call to print" of "call to print place 4".
import ./choice { Ties, choose, has_all, node_steps }
import ./phrasing { Child, Context, Step, Voice, rule_steps }
import ./pronounce
import ./rule { best_rules }
import ./rulebook { Rulebook }
import ./speech { Token, word_count }
import ./tree { Leaf, Tree }

// A label can quote a part of its node, which may be of any size. Past this, it's no summary.
const max_label_words = 12

// A label, or a piece of one. It only has all of its tokens if it fits. The added words are
// those that it wouldn't have without grouping and spelling.
data Label { tokens: List<Token>, phrase_words: Int = 0, added_words: Int = 0 }

fn Label.fits(self) -> Bool { @phrase_words + @added_words <= max_label_words }

pub type Labeler {
  // What a label says for a node, by its number and context, or none if that's too long. Without
  // it, each label in a chain would read the whole chain below it.
  quotes: Map<(Int, Context), Label?> = Map(),
}

pub fn Labeler.new() -> Labeler { Labeler {} }

// Returns none if no rule gives the node a label, or if that label is too long.
pub fn Labeler.own_label(
  edit self,
  book: Rulebook,
  tree: Tree,
  voice: Voice,
  edit ties: Ties,
) -> List<Token>? {
  winner = try choose(book.summaries, tree, voice.mode, edit ties)
  label = try @label_of(book, rule_steps(book.summaries[winner].phrase, tree, voice), edit ties)
  if label.fits() { take label.tokens } else { none }
}

// Returns none as soon as the phrases' own words are too many. Added words don't stop it, or a rank
// or `spelled` could hide a tie in the rest of what's quoted.
fn Labeler.label_of(edit self, book: Rulebook, steps: [Step], edit ties: Ties) -> Label? {
  claim has_all(ties, old ties)

  var label = Label { tokens: [] }
  for step in steps {
    piece = match step {
      :token(token) => Label { tokens: [token], phrase_words: Int(token is :word(_)) }
      :grouping(tokens) => Label { tokens, added_words: word_count(tokens) }
      :child(child) => try @quote(book, child, edit ties)
    }

    label.phrase_words += piece.phrase_words
    label.added_words += piece.added_words
    if label.phrase_words > max_label_words { return none }
    if label.fits() { label.tokens.append(piece.tokens) }
  }

  label
}

fn Labeler.quote(edit self, book: Rulebook, child: Child, edit ties: Ties) -> Label? {
  claim has_all(ties, old ties)

  key = (child.tree.number, copy child.context)
  if not @quotes.has(key) { @quotes[key] = @new_quote(book, child, edit ties) }
  @quotes[key]
}

fn Labeler.new_quote(edit self, book: Rulebook, child: Child, edit ties: Ties) -> Label? {
  claim has_all(ties, old ties)

  if child.context.voice.is_spelled
      and child.tree.form is :leaf(leaf)
      and best_rules(book.rules, child.context.voice.mode, child.tree).is_empty() {
    return spelled_quote(leaf)
  }

  @label_of(book, node_steps(book, child.tree, child.context, edit ties), edit ties)
}

// A spelled leaf's steps don't show which words its spelling added. If `label_of` took them all for
// a phrase's own, a long name would stop it early, and hide a tie in what's quoted after the name.
fn spelled_quote(leaf: Leaf) -> Label {
  tokens = pronounce.spelled_leaf_words(leaf).map(word => Token.word(word))
  phrase_words = pronounce.leaf_words(leaf).size
  Label { added_words: tokens.size - phrase_words, phrase_words, tokens }
}

// Returns the label of a node that has none of its own.
pub fn plain_label(tree: Tree) -> List<Token> {
  name = match tree.form {
    :leaf(:symbol(_)) => "name"
    :leaf(:string(_)) => "string"
    :list(_) => tree.kind() else "group"
  }

  pronounce.words(name).map(word => Token.word(word))
}
