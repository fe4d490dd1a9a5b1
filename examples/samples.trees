; code.rules never says where a sum ends, so check finds that the first two sound the same.
(* (+ a b) c)
(+ a (* b c))
["set", "n", ["+", "n", 1]]
