// Tests how examples/code.rules reads a condition.
import ./notation
import ./report { Report }
import ./rulebook

const code_rules: [u8] = embed "../examples/code.rules"

fn heard(tree: Str) -> Report {
  book = rulebook.parse(code_rules.utf8() else panic("the rules are text"))
  report.speak(book, notation.read_trees(tree), "default", :everything)
}

test "a comparison is spoken in words" {
  (kind, words) = each(("!=", "is not"), ("<=", "is at most"), (">=", "is at least"))
  expect heard("(while ({kind} (name n) 0) (return 1))").lines
    == ["while n {words} 0: return 1. end loop."]
}

test "each comparison is ranked like ==" {
  (kind, words) = each(("==", "is"), ("!=", "is not"), ("<=", "is at most"), (">=", "is at least"))
  (condition, line) = each(
    ("(not ({kind} (+ a 1) b))", "not a plus 1 {words} b"),
    ("({kind} (not a) (not b))", "open not a close {words} open not b close"),
    ("(- ({kind} a b) 1)", "open a {words} b close minus 1"),
  )
  expect heard("(if {condition} c)").lines == ["if {line}, c, end if."]
}

test "only what's tested for truth is said to be true" {
  (condition, line) = each(
    ("(name n)", "n is true"),
    ("(and (name a) (not (field (name b) c)))", "both a is true and not b dot c is true"),
    ("(or (name a) (name b) (name c))", "or of a is true and b is true and c is true, end or"),
    ("(- (name n) 1)", "n minus 1"),
    ("(* (+ (name a) (field (name b) c)) 2)", "open a plus b dot c close times 2"),
    ("(in (name key) (name table))", "in of key and table, end"),
    ("(xor (< (name a) 1) (name b))", "xor of a is below 1 and b, end"),
    ("(set (name line) (name next))", "set line to next"),
    ("(ready)", "ready of nothing"),
  )
  expect heard("(if {condition} (return 1))").lines == ["if {line}, return 1, end if."]
}
