part of report

proof fn tree_has_its_number(trees: [Tree], at: Int) {
  require are_numbered(trees), 0 <= at < trees.size
  claim place.tree_with(trees, trees[at].number) == trees[at]

  prove place.uses(trees, trees[at].number) <= 1 and place.uses_in(trees[at], trees[at].number) > 0
}
