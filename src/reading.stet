// Reads a whole tree, by phrasing each of its nodes.
import ./phrasing { Step }
import ./rule { best_rules }
import ./rulebook { Rulebook }
import ./speech { Token }
import ./tree { Tree }

pub type Narrator {
  book: read Rulebook,

  // The lines of each set of rules that has tied, with the line of the first node that they tied
  // on.
  pub readonly ties: Map<List<Int>, Int> = Map(),
}

pub fn Narrator.new(book: Rulebook) -> Narrator { Narrator { book } }

pub fn Narrator.read_tree(edit self, tree: Tree, mode: Str) -> List<Token> {
  var tokens = List<Token>()
  for step in @steps(tree, mode) {
    match step {
      :token(token) => tokens.push(token)
      :child(child) => tokens.append(@read_tree(child.tree, child.mode))
    }
  }

  tokens
}

fn Narrator.steps(edit self, tree: Tree, mode: Str) -> List<Step> {
  from tree

  best = best_rules(@book.rules, mode, tree)
  winner = best.first() else return phrasing.plain_steps(tree, mode)
  if best.size > 1 {
    _ = @ties.get_or_insert(best.map(at => @book.rules[at].line), tree.line)
  }

  phrasing.rule_steps(@book.rules[winner].phrase, tree, mode)
}
