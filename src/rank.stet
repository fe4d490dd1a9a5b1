// How tightly a rule binds its operands.

// A higher level binds tighter.
pub type Level = Int where 1 <= it <= 999

pub type Side = left | right

pub data Rank { level: Level, spared_side: Side? = none }
