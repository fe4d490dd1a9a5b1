// Tests the files in examples/, and what README.md says of them.
import random
import server/scenarios { CommandResult, run_command, write_file }
import ./helpers { heard }
import ./main { with_tool }

const code_rules_file: [u8] = embed "../examples/code.rules"
const code_rules: Text = code_rules_file.utf8() else panic("the rules are text")
const first_rules: [u8] = embed "../examples/first.rules"
const first_trees: [u8] = embed "../examples/first.trees"
const cart_trees: [u8] = embed "../examples/cart.trees"
const sample_trees: [u8] = embed "../examples/samples.trees"

test "the first example" with scenarios {
  with_tool(() => {
    write_file("rules", first_rules)
    write_file("trees", first_trees)
    expect run_command("speak rules trees")
      == CommandResult { stdout: "set total to total plus price.\n" }
  })
}

test "the examples" with scenarios {
  with_tool(() => {
    write_file("rules", code_rules)
    write_file("cart", cart_trees)
    write_file("samples", sample_trees)
    expect run_command("speak rules cart --mode overview") == CommandResult {
      stdout: "function cart total, 2 inputs: set total to 0, loop over items place 4, "
        + "choice place 5, return total.\n",
    }

    expect run_command("expand rules cart 4 --budget 15").stdout
      == "for each item in items: increase total by product place 20. end loop.\n"
    expect run_command("expand rules cart 20").stdout == "item dot price times item dot count.\n"
    expect run_command("check rules samples").stdout
      == "1 warning for 5 trees.\nwarning: samples, line 8: tree 5 sounds the same as tree 4, on line 7.\n"
  })
}

test "the example rules rank their operators" with scenarios {
  with_tool(() => {
    write_file("rules", code_rules)
    (tree, line) = each(
      ("(* (+ a b) c)", "open a plus b close times c."),
      ("(- a (- b c))", "a minus open b minus c close."),
      ("(not (< (+ a 1) b))", "not a plus 1 is below b."),
      ("(== (not a) b)", "open not a close is b."),
      ("(not (and a b))", "not open both a and b close."),
      ("(and a (or b c))", "both a and open either b or c close."),
      ("(or (and a b) c)", "either both a and b or c."),
      ("(field (field (+ a b) c) d)", "open a plus b close dot c dot d is true."),
    )
    expect run_command("speak rules - --mode condition", input: tree).stdout == "{line}\n"
  })
}

test "a comparison is spoken in words" {
  (kind, words) = each(("!=", "is not"), ("<=", "is at most"), (">=", "is at least"))
  expect heard([code_rules], "(while ({kind} (name n) 0) (return 1))", :everything).lines
    == ["while n {words} 0: return 1. end loop."]
}

test "each comparison is ranked like ==" {
  (kind, words) = each(("==", "is"), ("!=", "is not"), ("<=", "is at most"), (">=", "is at least"))
  (condition, line) = each(
    ("(not ({kind} (+ a 1) b))", "not a plus 1 {words} b"),
    ("({kind} (not a) (not b))", "open not a close {words} open not b close"),
    ("(- ({kind} a b) 1)", "open a {words} b close minus 1"),
  )
  expect heard([code_rules], "(if {condition} c)", :everything).lines == ["if {line}, c, end if."]
}

test "only what's tested for truth is said to be true" {
  (condition, line) = each(
    ("(name n)", "n is true"),
    ("(and (name a) (not (field (name b) c)))", "both a is true and not b dot c is true"),
    ("(or (name a) (name b) (name c))", "or of a is true and b is true and c is true, end or"),
    ("(- (name n) 1)", "n minus 1"),
    ("(* (+ (name a) (field (name b) c)) 2)", "open a plus b dot c close times 2"),
    ("(in (name key) (name table))", "in of key and table, end"),
    ("(xor (< (name a) 1) (name b))", "xor of a is below 1 and b, end"),
    ("(set (name line) (name next))", "set line to next"),
    ("(ready)", "ready of nothing"),
  )
  expect heard([code_rules], "(if {condition} (return 1))", :everything).lines
    == ["if {line}, return 1, end if."]
}

// A shape for each rule, and some that have none. TEST is a condition of its own, PART is tested
// for truth if the whole shape is, and VALUE never is.
const shapes: List<Text> = [
  "(def VALUE (a VALUE) VALUE)",
  "(def VALUE () VALUE)",
  "(for VALUE VALUE VALUE)",
  "(while TEST VALUE)",
  "(if TEST VALUE)",
  "(if TEST VALUE VALUE)",
  "(return VALUE)",
  "(set VALUE VALUE)",
  "(set (name n) (+ (name n) VALUE))",
  "(set (name n) (+ (name n) 1))",
  "(call VALUE)",
  "(call VALUE VALUE (= VALUE VALUE))",
  "(+ VALUE VALUE)",
  "(- VALUE VALUE)",
  "(* VALUE VALUE)",
  "(== VALUE VALUE)",
  "(!= VALUE VALUE)",
  "(< VALUE VALUE)",
  "(<= VALUE VALUE)",
  "(> VALUE VALUE)",
  "(>= VALUE VALUE)",
  "(not PART)",
  "(and PART PART)",
  "(or PART PART)",
  "(and PART PART PART)",
  "(or PART)",
  "(and)",
  "(or)",
  "(in VALUE VALUE)",
  "(- VALUE)",
  "(+ VALUE VALUE VALUE)",
  "(< VALUE VALUE VALUE)",
  "(VALUE VALUE)",
  "(VALUE)",
]

// A name or a field is called "tested" just if it's tested for truth.
fn draw_code(edit rng: random.Rng, depth: Int, is_tested: Bool) -> Text {
  name = if is_tested { "tested" } else { "other" }
  if depth == 0 or rng.below(4) == 0 {
    if depth == 0 or rng.below(2) == 0 { return "(name {name})" }
    field = if rng.below(2) == 0 { copy name } else { "(name {name})" }
    return "(field {draw_code(edit rng, depth - 1, false)} {field})"
  }

  var code = ""
  for piece in shapes[rng.below(shapes.size)].replace("(", "( ").replace(")", " )").words() {
    code.add(match piece {
      "TEST" => draw_code(edit rng, depth - 1, true)
      "PART" => draw_code(edit rng, depth - 1, is_tested)
      "VALUE" => draw_code(edit rng, depth - 1, false)
      else => " {piece} "
    })
  }

  code
}

test "in any condition, just what's tested for truth is true or false, with no tie" (seed: u32) {
  var rng = random.new(seed)
  for _ in 0..20 {
    code = "(if {draw_code(edit rng, 3, true)} x)"
    said = heard([code_rules], code, :everything)
    line = said.lines[0].replace(" is false", " is true")
    expect line.count("tested is true") == code.count("tested")
    expect line.count("is true") == code.count("tested")
    expect line.count("other") - line.count("otherwise") == code.count("other")
    expect said.warnings.is_empty()
  }
}
