; The ranks in code.rules tell the first two apart.
(* (+ a b) c)
(+ a (* b c))
["set", "n", ["+", "n", 1]]

; It has no word for where a call ends, so check finds that these two sound the same.
(call f (+ a b))
(+ (call f a) b)
