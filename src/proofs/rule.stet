part of rule

proof fn same_if_rising(a: [Int], b: [Int]) {
  require is_rising(a), is_rising(b), every x in a { b.has(x) }, every x in b { a.has(x) }
  decreases a.size
  claim a == b

  if a.size > 0 {
    prove b.has(a[0]) and a.has(b[0]) and a[0] == b[0]
    same_if_rising(a[1..], b[1..])
  } else if b.size > 0 {
    prove a.has(b[0])
  }
}
