// Reads a whole tree, by phrasing each of its nodes.
import ./phrasing
import ./speech { Token }
import ./tree { Tree }

pub fn read_tree(tree: Tree) -> List<Token> {
  var tokens = List<Token>()
  for step in phrasing.plain_steps(tree) {
    match step {
      :token(token) => tokens.push(token)
      :child(child) => tokens.append(read_tree(child.tree))
    }
  }

  tokens
}
