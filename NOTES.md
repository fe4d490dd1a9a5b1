# Notes

## Open questions
- With the example rules, is it all right that a kind with no rule of its own closes with just "end"
  where it's tested for truth, as in "if in of key and table, end"? A plain reading would say "end
  in", but it would keep its parts in the condition's mode, and a rule can't speak the kind twice.

## Rules that must always hold
1. The most specific rule that matches is the one I hear, wherever it is in my file.
2. If my rules tie on a tree, I'm told which ones.
3. Nothing vanishes unless one of my rules says to drop it. A node with no rule gets a plain reading.
4. I never hear more words for a tree than my budget.
5. Expanding a place speaks exactly what its summary stood for. If I expand every place, I hear the
   whole reading, once and in order.
6. If two different sample trees sound the same, I'm warned.
7. I hear every hyphen and underscore in a string, in its place.
8. Changing how a file's lines end, outside its strings, changes nothing that I hear or am told.
9. I hear grouping words around every operand that my ranks say needs them, and around nothing else.
   In a whole reading, each opening has its closing.
10. Ranks only add grouping words: every other word of a whole reading is the same without them.
11. Spelling speaks every character, once and in order, and marks just the capitals.
12. Nothing is spelled unless one of my rules asks for it.
13. Every name has a pattern that matches it and no other name.
14. A "more" place says exactly the same whatever `--mode` I expand it with.
15. A wrapper with no summary rule is never itself summarized.

## Other rules
- A rule for a name doesn't rename a kind. With `strlen => string length`, `(strlen s)` is still
  "strlen of s, end strlen", until a rule such as `(?f ?args...)` speaks the list.
- Summaries are shared by all modes, so the same summary pattern under two modes is a tie.
- With no budget in the mode, the default mode or the command line, only folded parts are summarized.
- Parts are opened a level at a time, from left to right, and one that doesn't fit is passed over.
- A part is never summarized if it's no longer than its summary, once its own parts are summarized.
  Folding it folds those parts instead.
- A summary's label is its node's kind, unless a summary rule gives one of at most 12 words. A label
  that leaves no room in the budget for "more" and its place is left out when space is short. A
  label quotes a part in full, even if it says `folded`.
- A wrapper whose summary rule gives a label that's too long is passed over, as if it had none. So
  is a node whose ranked rule says just one other node, unless it's grouped, and any node with no
  label that would say nothing but another's summary.
- Any node's number can be expanded, even if the rules drop that node. The trees themselves are
  places 1, 2 and so on. A node is read in the mode that the rules above it would give it, even
  inside a dropped node. If none of them speaks it, it has its parent's mode.
- If a rule only reaches into a list, as `(def (body ?x)) => {x in test}` does, and that list is
  expanded, its parts have the outer rule's mode, even if the list's own rule names another.
- Inside a node that the rules don't speak, the rule that decides a node's mode also decides whether
  it's grouped. If the own rule of a list that's reached into needs a group that the outer rule
  doesn't, I still hear it. Its words belong to that list, and not to the operand or a wrapper
  between them. They come from the `grouping` line of the operand's mode. If both rules need the
  group, I hear it once.
- An operand that says nothing still counts as the first or the last, and is still grouped if its
  rank calls for it.
- A label speaks the grouping inside a part that it quotes, but none around that part.
- A rank is written in digits alone, with no sign.
- A sign that has no name, such as a hyphen or a dash outside ASCII, is spoken by its Unicode number.
  A capital after a small letter begins a new word. An accent that follows no letter or digit is a
  sign.
- In spelling, a title-case letter such as ǅ is a capital. Ⅷ and Ⓐ aren't letters, so they're signs,
  with no "cap".
- The label of a spelled node spells the parts that it quotes, and those words count toward its 12.
  Spelling never changes which ties I'm told of.
- A node that no rule above it speaks is spelled if its parent is. A part that an outer rule spells
  is still spelled when I expand a list that the rule reached into.
- If an outer rule reaches into a list without spelling a part, and the list's own rule spells it,
  the part is spelled when I expand that list. Nothing in it is then summarized, even if it's
  folded: its own place isn't spelled, and a summary would break rule 5.
- Where pauses meet, only the longest is printed.
- A tie is only found on a tree that meets it, and each set of tied rules is reported once.
- Sounds are compared between whole trees in one file, read in full. Capitals, apostrophes and
  pauses don't count as differences.
- A name is heard in pieces, so x1 sounds like x 1. Homophones that can't be matched piece by piece
  are refused, as b4 and be4 are unless b and be are listed too.
- A variable's name begins with a letter, so `?1` and `?_x` match only themselves.
- The example rules say "is true" only of a name or a field that's a whole test, or is reached from
  one through `and`, `or` and `not` alone. A comparison inside arithmetic or a kind with no rule is
  still read as in a condition.
- A `--mode` that my rules don't have is refused, even with a "more" place.
- A mistake in either file stops the run before anything is spoken.
