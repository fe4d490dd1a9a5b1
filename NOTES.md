# Notes

## Open questions
- **Which is more specific, a narrower pattern or a mode's own rule?** The brief doesn't say. The
  pattern decides first, and the mode only decides among the rules that are left.
- **What is spoken when rules tie?** The one that's written first, with a warning, so that a tie
  never leaves her without a reading.
- **What if one node is too wide for the budget,** even with all of its parts summarized? The
  reading stops early, and ends with a place that stands for the rest of that node.
- **What mode do a list's parts have, if she expands a list that a rule only reaches into,** such as
  the body in `(def (body ?x)) => {x in test}`? The mode that the outer rule gives them, even if
  the list's own rule names another. Otherwise a place number would have two meanings.
- **Should a rule for a name apply to the kind in a plain reading?** It doesn't. With
  `strlen => string length`, `(strlen s)` is still "strlen of s, end strlen", until a rule such as
  `(?f ?args...)` speaks the list. If it did, a rule for a variable would rename that kind of node.
- **Should `expand` notice that a file has been edited?** It doesn't. After a change to the rules, a
  "more" place can skip or repeat words, and after a change to the trees, any place can mean another
  node. To refuse those, each place would need check digits, which she'd have to hear and type.
- **Should every sign in a string be spoken?** A string is pronounced as a name is, so "[a-z]" has no
  "minus", and sounds like "[a z]". Speaking it would suit patterns, and clutter prose.
- **Should each mode have its own summaries?** They're shared, so the same pattern under two modes
  is a tie, and a `budget` line among them is the default mode's, whatever mode came before.

## Rules that must always hold
1. The most specific rule that matches is the one I hear, wherever it is in my file.
2. If my rules tie on a tree, I'm told which ones.
3. Nothing vanishes unless one of my rules says to drop it. A node with no rule gets a plain reading.
4. I never hear more words for a tree than my budget.
5. Expanding a place speaks exactly what its summary stood for. If I expand every place, I hear the
   whole reading, once and in order.
6. If two different sample trees sound the same, I'm warned.

## Other rules
- With no budget in the mode, the default mode or the command line, only folded parts are summarized.
- Parts are opened a level at a time, from left to right, and one that doesn't fit is passed over.
- A part is never summarized if it's no longer than its summary, once its own parts are summarized.
  Folding it folds those parts instead.
- A summary's label is its node's kind, unless a summary rule gives one of at most 12 words. A label
  that leaves no room in the budget for "more" and its place is left out when space is short. A
  label quotes a part in full, even if it says `folded`.
- A node that only wraps another, and has no summary rule, is summarized as the one that it wraps.
- Any node's number can be expanded, even if the rules drop that node. The trees themselves are
  places 1, 2 and so on. A node is read in the mode that the rules above it would give it, even
  inside a dropped node. If none of them speaks it, it has its parent's mode.
- Signs are spoken by name, and unknown ones by their Unicode number. An underscore or a hyphen
  between letters, or a capital after a small letter, is just a break between words. An accent that
  follows no letter or digit is a sign.
- Where pauses meet, only the longest is printed.
- A tie is only found on a tree that meets it, and each set of tied rules is reported once.
- Sounds are compared between whole trees in one file, read in full. Capitals, apostrophes and
  pauses don't count as differences.
- A name is heard in pieces, so x1 sounds like x 1. Homophones that can't be matched piece by piece
  are refused, as b4 and be4 are unless b and be are listed too.
- A variable's name begins with a letter, so `?1` and `?_x` match only themselves.
- A line ends at a line feed. A carriage return alone doesn't end a comment or a phrase.
- A mistake in either file stops the run before anything is spoken.
