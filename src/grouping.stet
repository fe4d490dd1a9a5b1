// Applies a rule's rank to its filled-in phrase. The rule tells its operands what they're operands
// of, and each then groups itself. That's why its summary hides the words, and its place has them.
import ./phrase { GroupWords }
import ./phrasing { Child, Context, Step, children }
import ./rank { Operand, Rank }
import ./rulebook { Rulebook }

pub fn apply_rank(
  take steps: List<Step>,
  rule_rank: Rank?,
  context: Context,
  book: Rulebook,
) -> List<Step> {
  from steps

  claim result == ranked(old steps, rule_rank, context, book)

  rank = rule_rank else return pass_on(steps, context.operand)
  marked = mark_operands(steps, rank)
  if context.groups(rank) { enclose(marked, book.group_words(context.voice.mode)) } else { marked }
}

// If the steps are a wrapper's, the node that it wraps becomes the operand in its place.
fn pass_on(take steps: List<Step>, operand: Operand?) -> List<Step> {
  if steps.size == 1 and edit steps[0] is :child(child) { child.context.operand = operand }
  steps
}

fn mark_operands(take steps: List<Step>, rank: Rank) -> List<Step> {
  claim result.size == (old steps).size
  claim every at in 0..result.size { result[at] == operand_step(old steps, at, rank) }

  first = steps.find_where(step => is_operand(step))
  last = steps.find_last_where(step => is_operand(step))
  for at, edit step in steps {
    if edit step is :child(child) and child.is_in_operand_slot {
      child.context.operand = rank.operand(is_first: at == first, is_last: at == last)
    }
  }

  steps
}

fn is_operand(step: Step) -> Bool { step is :child(child) and child.is_in_operand_slot }

pub fn enclose(take steps: List<Step>, words: GroupWords) -> List<Step> {
  from steps

  [Step.grouping(words.opening)] + steps + [:grouping(words.closing)]
}

// What README.md says that a rule's rank does to its steps.
pub spec fn ranked(steps: [Step], rank: Rank?, context: Context, book: Rulebook) -> [Step] {
  claim children(result) == children(steps)

  inner = with_operands(steps, rank, context)
  proof same_children(inner, steps)
  words = book.group_words(context.voice.mode)
  if is_grouped(rank, context) {
    [Step.grouping(words.opening)] + inner + [Step.grouping(words.closing)]
  } else {
    inner
  }
}

pub spec fn is_grouped(own_rank: Rank?, context: Context) -> Bool {
  rank = own_rank else return false
  operand = context.operand else return false
  if operand.is_spared { rank.level < operand.rule_level } else { rank.level <= operand.rule_level }
}

pub spec fn with_operands(steps: [Step], rule_rank: Rank?, context: Context) -> [Step] {
  claim are_alike(result, steps)

  if rule_rank is some(rank) {
    return range_list(0, steps.size).map(at => operand_step(steps, at, rank))
  }

  if steps is [:child(wrapped)] { [as_operand(wrapped, context.operand)] } else { steps }
}

spec fn operand_step(steps: [Step], at: Int, rank: Rank) -> Step {
  require 0 <= at < steps.size

  :child(child) = steps[at] else return steps[at]
  if not child.is_in_operand_slot { return steps[at] }
  is_spared = match rank.spared_side {
    some(:left) => has_no_operand(steps[..at])
    some(:right) => has_no_operand(steps[at + 1..])
    none => false
  }

  as_operand(child, Operand { rule_level: rank.level, is_spared })
}

spec fn has_no_operand(steps: [Step]) -> Bool {
  every step in steps {
    if step is :child(child) { not child.is_in_operand_slot }
  }
}

spec fn as_operand(child: Child, operand: Operand?) -> Step {
  :child(Child { ..child, context: Context { ..child.context, operand } })
}

// The steps have the same words and pauses, and the same nodes in the same voices.
pub spec fn are_alike(steps: [Step], others: [Step]) -> Bool {
  steps.size == others.size and every at in 0..steps.size {
    if steps[at] is :child(a) and others[at] is :child(b) {
      a.tree == b.tree and a.context.voice == b.context.voice
    } else {
      steps[at] == others[at]
    }
  }
}

proof fn same_children(steps: [Step], others: [Step]) {
  require are_alike(steps, others)
  decreases steps.size
  claim children(steps) == children(others)

  if steps.size > 0 {
    same_children(steps[..steps.size - 1], others[..others.size - 1])
  }
}
