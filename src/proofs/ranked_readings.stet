// What ranks do to a whole reading: they add groups that are properly nested, and nothing else.
// This module only has proofs.
import ../grouping { are_alike, is_grouped, with_operands }
import ../meaning { are_inside, rank_of, steps_of, steps_reading, unranked_steps, whole_reading }
import ../phrase { GroupWords }
import ../phrasing { Context, Step, Voice }
import ../rulebook { Rulebook }
import ../speech { Token }
import ../tree { Tree }

// A reading in this form can't have an opening without its closing.
spec type Piece = token(Token) | group(GroupWords, List<Piece>)

spec fn with_groups(pieces: [Piece]) -> [Token] { pieces.flat_map(piece => with_group(piece)) }

spec fn with_group(piece: Piece) -> [Token] {
  match piece {
    :token(token) => [token]
    :group(words, inside) =>
      words.opening + inside.flat_map(inner => with_group(inner)) + words.closing
  }
}

spec fn without_groups(pieces: [Piece]) -> [Token] {
  pieces.flat_map(piece => without_group(piece))
}

spec fn without_group(piece: Piece) -> [Token] {
  match piece {
    :token(token) => [token]
    :group(_, inside) => inside.flat_map(inner => without_group(inner))
  }
}

// Her whole reading is some pieces with their groups spoken, and the same pieces without them are
// what she would hear with no ranks.
pub proof fn ranks_only_add_groups(book: Rulebook, tree: Tree, context: Context) {
  decreases (tree.node_count(), 1, 0)

  claim whole_reading(book, tree, context) == with_groups(pieces_of(book, tree, context))
  claim unranked_reading(book, tree, context.voice)
    == without_groups(pieces_of(book, tree, context))
  claim if book.rules.all(rule => rule.rank is none) {
    whole_reading(book, tree, context) == unranked_reading(book, tree, context.voice)
  }

  unranked = unranked_steps(book, tree, context.voice)
  rank = rank_of(book, tree, context.voice.mode)
  steps = with_operands(unranked, rank, context)
  steps_only_add_groups(book, tree, steps, unranked)
  prove steps_of(book, tree, context) == grouping.ranked(unranked, rank, context, book)
  if is_grouped(rank, context) {
    words = book.group_words(context.voice.mode)
    opening_comes_first(book, tree, :grouping(words.opening), steps)
  }
}

// The whole reading, with no regard to ranks.
spec fn unranked_reading(book: Rulebook, tree: Tree, voice: Voice) -> [Token] {
  decreases (tree.node_count(), 1, 0)

  unranked_steps_reading(book, tree, unranked_steps(book, tree, voice))
}

spec fn unranked_steps_reading(book: Rulebook, tree: Tree, steps: [Step]) -> [Token] {
  require are_inside(steps, tree)
  decreases (tree.node_count(), 0, steps.size)

  last = steps.last() else return []
  unranked_steps_reading(book, tree, steps[..steps.size - 1]) + match last {
    :token(token) => [token]
    :grouping(_) => []
    :child(child) => unranked_reading(book, child.tree, child.context.voice)
  }
}

// The whole reading, with a group for just each node that's grouped.
spec fn pieces_of(book: Rulebook, tree: Tree, context: Context) -> [Piece] {
  decreases (tree.node_count(), 1, 0)

  rank = rank_of(book, tree, context.voice.mode)
  steps = with_operands(unranked_steps(book, tree, context.voice), rank, context)
  inside = steps_pieces(book, tree, steps)
  if is_grouped(rank, context) {
    [Piece.group(book.group_words(context.voice.mode), inside)]
  } else {
    inside
  }
}

spec fn steps_pieces(book: Rulebook, tree: Tree, steps: [Step]) -> [Piece] {
  require are_inside(steps, tree)
  decreases (tree.node_count(), 0, steps.size)

  last = steps.last() else return []
  steps_pieces(book, tree, steps[..steps.size - 1]) + match last {
    :token(token) => [Piece.token(token)]
    :grouping(_) => []
    :child(child) => pieces_of(book, child.tree, child.context)
  }
}

proof fn steps_only_add_groups(book: Rulebook, tree: Tree, steps: [Step], unranked: [Step]) {
  require are_alike(steps, unranked), are_inside(steps, tree), are_inside(unranked, tree)
  require phrasing.are_unranked(unranked)
  decreases (tree.node_count(), 0, steps.size)

  claim steps_reading(book, tree, steps) == with_groups(steps_pieces(book, tree, steps))
  claim unranked_steps_reading(book, tree, unranked)
    == without_groups(steps_pieces(book, tree, steps))
  claim if book.rules.all(rule => rule.rank is none) {
    steps_reading(book, tree, steps) == unranked_steps_reading(book, tree, unranked)
  }

  if steps.last() is some(last) {
    steps_only_add_groups(book, tree, steps[..steps.size - 1], unranked[..unranked.size - 1])
    if last is :child(child) { ranks_only_add_groups(book, child.tree, child.context) }
  }
}

proof fn opening_comes_first(book: Rulebook, tree: Tree, opening: Step, steps: [Step]) {
  require opening is :grouping(_), are_inside(steps, tree)
  decreases steps.size
  claim opening is :grouping(tokens)
    and steps_reading(book, tree, [opening] + steps) == tokens + steps_reading(book, tree, steps)

  if steps.size > 0 {
    opening_comes_first(book, tree, opening, steps[..steps.size - 1])
  }
}
