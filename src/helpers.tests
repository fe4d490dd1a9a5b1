import ./notation
import ./tree { Tree }

pub fn tree_of(source: Str) -> Tree {
  var reader = notation.Reader.new(source)
  reader.tree()
}
