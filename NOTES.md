# Notes

## Rules that must always hold
1. The most specific rule that matches is the one I hear, wherever it is in my file.
2. If my rules tie on a tree, I'm told which ones.
3. Nothing vanishes unless one of my rules says to drop it. A node with no rule gets a plain reading.
4. I never hear more words for a tree than my budget.
5. Expanding a place speaks exactly what its summary stood for. If I expand every place, I hear the
   whole reading, once and in order.
6. If two different sample trees sound the same, I'm warned.
7. I hear every hyphen and underscore in a string, in its place.
8. Changing how a file's lines end, outside its strings, changes nothing that I hear or am told.
9. I hear grouping words around every operand that my ranks say needs them, and around nothing else.
   In a whole reading, each opening has its closing, and ranks change no other word.
10. Nothing is spelled unless one of my rules asks for it. Spelling speaks every character, once and
    in order, and marks just the capitals.
11. Every name has a pattern that matches it and no other name.
12. A "more" place says exactly the same whatever `--mode` I expand it with.
13. A wrapper with no summary rule is never itself summarized.

## Other rules

### Files and the command line
- A mistake in either file stops the run before anything is spoken. So does a `--mode` that my rules
  don't have, even with a "more" place.
- A variable's name begins with a letter, so `?1` and `?_x` match only themselves.
- A rank is written in digits alone, with no sign.

### Words
- A rule for a name doesn't rename a kind. With `strlen => string length`, `(strlen s)` is still
  "strlen of s, end strlen", until a rule such as `(?f ?args...)` speaks the list.
- A capital after a small letter begins a new word.
- A sign that has no name, such as a hyphen or a dash outside ASCII, is spoken by its Unicode number.
  An accent that follows no letter or digit is a sign. So are Ⅷ and Ⓐ, which get no "cap" in
  spelling, while a title-case letter such as ǅ is a capital.
- Where pauses meet, only the longest is printed.
- An operand that says nothing still counts as the first or the last, and is grouped if its rank
  calls for it.

### Summaries
- With no budget in the mode, the default mode or the command line, only folded parts are summarized.
- Parts are opened a level at a time, from left to right, and one that doesn't fit is passed over.
- A part is never summarized if it's no longer than its summary, once its own parts are summarized.
  Folding it folds those parts instead.
- A summary's label is its node's kind, unless a summary rule gives one of at most 12 words, counting
  grouping and spelled words. A label quotes a part in full, even if it says `folded`, and with no
  group around that part. A label that leaves no room in the budget for "more" and its place is left
  out when space is short.
- A wrapper whose summary rule gives a label that's too long is passed over, as if it had none. So
  is a node whose ranked rule says just one other node, unless it's grouped, and any node with no
  label that would say nothing but another's summary.

### Nodes that my rules drop or only reach into
- Any node's number can be expanded. The trees themselves are places 1, 2 and so on.
- The outermost rule that speaks a node decides its mode, its grouping and its spelling, even inside
  a dropped node. A node that no rule above it speaks has its parent's mode and spelling.
- So if I expand a list that a rule only reaches into, as `(def (body ?x)) => {x in test}` does, its
  parts keep the outer rule's mode, groups and spelling, whatever the list's own rule says. The own
  rule can only add a group or a spelling that the outer one lacks, and those words belong to the
  list, not to the part or a wrapper around it. Such a group has the words of the operand's mode.
  Nothing in a part that's spelled this way is summarized, even if it's folded: its own place isn't
  spelled, and a summary would break rule 5.

### Warnings
- A tie is only found on a tree that meets it, whatever is spelled, and each set of tied rules is
  reported once. The same summary pattern under two modes is a tie.
- Sounds are compared between whole trees in one file, read in full. Apostrophes and pauses don't
  count as differences.
- A name is heard in pieces, so x1 sounds like x 1. Homophones that can't be matched piece by piece
  are refused, as b4 and be4 are unless b and be are listed too.

### The example rules
- They say "is true" only of a name or a field that's a whole test, or is reached from one through
  `and`, `or` and `not` alone. A comparison is spoken in words anywhere that a condition reaches
  through arithmetic or a kind with no rule.
- A kind with no rule that's tested for truth closes with just "end", as in "if in of key and table,
  end".
