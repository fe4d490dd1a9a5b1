import json
import ./helpers { tree_of }

test "lists nest, and each node knows its line" {
  trees = parse_trees("; a comment\n(if (< a 1)\n  ())  x")
  expect trees.map(tree => tree.line) == [2, 3]
  expect trees[0].kind() == "if" and trees[0].items()[1].kind() == "<"
  expect trees[0].items()[2].form == :list([]) and trees[0].items()[2].line == 3
  expect trees[1].form == :leaf(:symbol("x"))
}

test "any run of line endings counts the same between trees, after a comment and in a string" {
  var gaps: List<Text> = ["\n", "\r"]
  for _ in 0..each(0..5) {
    gaps = gaps.flat_map(start => ["\n", "\r", " "].map(next => start + next))
  }

  for gap in gaps {
    line = 1 + gap.count("\n") + gap.count("\r") - gap.count("\r\n")
    for start in ["a{gap}", "a ; c{gap}", "(a ;{gap})", "[1 ;{gap}]", "\"{gap}\"", "[\"{gap}\"]"] {
      expect (start, parse_trees("{start}b").map(tree => tree.line)) == (start, [1, line])
      expect parse_trees("{start})") fails Mistake(mistake) and mistake.line == line
    }

    expect tree_of("\"{gap}\"").form == :leaf(:string(gap))
  }
}

test "a string keeps its brackets, and has JSON's escapes" {
  expect tree_of(`"(a; \"b\")\n\u00e9\ud83d\ude00!"`).form == :leaf(:string("(a; \"b\")\né😀!"))
}

test "code is the same whatever its layout, but a string isn't a symbol" {
  expect tree_of("(f (g x))").is_same_code(tree_of("\u{feff}\r\n( f\n(g x) )"))
  expect not tree_of("(f x)")
    .is_same_code(tree_of(each(`(f "x")`, "(f (x))", "(f x x)", "(f)", "f")))
}

expect tree_of("(1 2)").kind() is none and tree_of("((f) x)").kind() is none
expect parse_trees(" ; nothing").is_empty()
expect parse_trees("\n(a\n(b)") fails Mistake { line: 2, message: "a list is never closed" }

expect parse_trees("a)") fails Mistake {
  line: 1,
  message: "a closing bracket has no list to close",
}

expect parse_trees("\"a\n") fails Mistake { line: 1, message: "a string is never closed" }
expect parse_trees(`"\q"`) fails Mistake { line: 1, message: "a string has an unknown escape" }

test "a backslash at the end of a line is a mistake on that line, however it ends" {
  expect parse_trees("\n\"a\\{each("\r\n", "\n", "\r")}b\"") fails Mistake {
    line: 2,
    message: "a string has an unknown escape",
  }
}

test "any escape that JSON doesn't have is a mistake on its backslash's line" {
  start = each("\n(\"", "(\"\r", "[\"\r\n")
  for code in 0..256 {
    c = "{Char(u8(code))}"
    if `"\/bfnrt`.contains(c) { continue }
    expect parse_trees("{start}\\{c}\n\"") fails Mistake {
      line: 2,
      message: "a string has an unknown escape",
    }
  }
}

expect parse_trees("(".repeat(6000)) fails Mistake {
  line: 1,
  message: "lists are nested more than 4000 deep",
}

test "a JSON array is the same tree as a list in round brackets" {
  expect tree_of(`["call", "f", [-1.5, true, null, []], "two words", "", "1", "true"]`)
    .is_same_code(tree_of(`(call f (-1.5 true null ()) "two words" "" "1" "true")`))
}

test "in JSON, not everything that begins with a digit is a number" {
  expect tree_of(`["1+", "3dPoint", "-2e5", 1E+400]`)
    .is_same_code(tree_of(`(1+ 3dPoint "-2e5" 1E+400)`))
}

expect parse_trees(each("[1}]", "[1:2]", "[1abc]", "[1.]")) fails Mistake { line: 1, .. }

test "commas and square brackets are ordinary symbols inside round brackets" {
  expect tree_of("(op , [])").items().map(item => item.form)
    == [:leaf(:symbol("op")), :leaf(:symbol(",")), :leaf(:symbol("[]"))]
}

test "broken JSON is refused" {
  source = each(`["a" "b"]`, `["a",]`, `["a"`, `['a']`, `[{"a": 1}]`, `{"a": 1}`, "[]]", "[], []")
  expect parse_trees(source) fails Mistake { line: 1, .. }
}

test "any text that the json library writes is read back" (text: Text) {
  spaced = "{text} \"\\/\u{8}\u{c}\n\r\t\u{1}"
  quoted = json.encode(spaced)
  expect tree_of(each("({quoted})", "[{quoted}]")).items().map(item => item.form)
    == [:leaf(:string(spaced))]
}

test "an array is read as one tree just if the json library accepts it" {
  pieces = ["", "[", "]", ",", " ", `"a"`, "-", "0", "1", ".", "null", ":"]
  var sources: List<Text> = ["["]
  for _ in 0..4 {
    sources = sources.flat_map(start => pieces.map(piece => start + piece))
  }

  for start in sources {
    source = start + "]"
    is_one_tree = (parse_trees(source).size == 1) catch _ { false }
    expect (source, is_one_tree) == (source, json.find_error(source, from_request: false) is none)
  }
}
