# Notes

## Open questions
- **Which is more specific, a narrower pattern or a mode's own rule?** The brief doesn't say. The
  pattern decides first, and the mode only decides among the rules that are left.
- **What is spoken when rules tie?** The one that's written first, with a warning, so that a tie
  never leaves her without a reading.
- **What if one node is too wide for the budget,** even with all of its parts summarized? The
  reading stops early, and ends with a place that stands for the rest of that node.

## Rules that must always hold
1. The most specific rule that matches is the one I hear, wherever it is in my file.
2. If my rules tie on a tree, I'm told which ones.
3. Nothing vanishes unless one of my rules says to drop it. A node with no rule gets a plain reading.
4. I never hear more words for a tree than my budget.
5. Expanding a place speaks exactly what its summary stood for. If I expand every place, I hear the
   whole reading, once and in order.
6. If two different sample trees sound the same, I'm warned.
