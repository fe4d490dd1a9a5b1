// Applies a rule's rank to its filled-in phrase. The rule tells its operands what they're operands
// of, and each then groups itself. That's why its summary hides the words, and its place has them.
import ./phrase { GroupWords }
import ./phrasing { Context, Step }
import ./rank { Operand, Rank }
import ./rulebook { Rulebook }

pub fn apply_rank(
  take steps: List<Step>,
  rule_rank: Rank?,
  context: Context,
  book: Rulebook,
) -> List<Step> {
  from steps

  rank = rule_rank else return pass_on(steps, context.operand)
  marked = mark_operands(steps, rank)
  if context.groups(rank) { enclose(marked, book.group_words(context.mode)) } else { marked }
}

// If the steps are a wrapper's, the node that it wraps becomes the operand in its place.
fn pass_on(take steps: List<Step>, operand: Operand?) -> List<Step> {
  if steps.size == 1 and edit steps[0] is :child(child) { child.context.operand = operand }
  steps
}

fn mark_operands(take steps: List<Step>, rank: Rank) -> List<Step> {
  first = steps.find_where(step => is_operand(step))
  last = steps.find_last_where(step => is_operand(step))
  for at, edit step in steps {
    if edit step is :child(child) and child.is_in_operand_slot {
      child.context.operand = rank.operand(is_first: at == first, is_last: at == last)
    }
  }

  steps
}

fn is_operand(step: Step) -> Bool { step is :child(child) and child.is_in_operand_slot }

pub fn enclose(take steps: List<Step>, words: GroupWords) -> List<Step> {
  from steps

  [Step.grouping(words.opening)] + steps + [:grouping(words.closing)]
}
