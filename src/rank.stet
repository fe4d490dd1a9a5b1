// How tightly a rule binds its operands.

// A higher level binds tighter.
pub type Level = Int where 1 <= it <= 999

pub type Side = left | right

pub data Rank { level: Level, spared_side: Side? = none }

// What an operand has to know about the rule that speaks it.
pub data Operand { rule_level: Level, is_spared: Bool }

pub fn Rank.operand(self, is_first: Bool, is_last: Bool) -> Operand {
  is_spared = (is_first and @spared_side == :left) or (is_last and @spared_side == :right)
  Operand { rule_level: @level, is_spared }
}

// `rank` is the operand's own.
pub fn Operand.needs_group(self, rank: Rank) -> Bool {
  rank.level < @rule_level or (rank.level == @rule_level and not @is_spared)
}
