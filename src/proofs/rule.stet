part of rule

proof fn same_if_rising(a: [Int], b: [Int]) {
  require is_rising(a), is_rising(b), every x in a { b.has(x) }, every x in b { a.has(x) }
  decreases a.size
  claim a == b

  if a.size > 0 { same_if_rising(a[1..], b[1..]) }
}
