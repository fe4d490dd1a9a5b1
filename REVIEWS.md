# Reviews

## 2027-01-08, at e64c829

I found two bugs. In the cases below, `r` is the file of rules and `t` is the file of trees.

### Bugs, worst first

**1. A pattern for a name that begins with a backslash matches a different name.** So code is read
as its opposite, with no warning. Prolog's `\=` and `\+` are such names, and so is LaTeX's `\frac`.

    r:  (\= ?a ?b) => {a} differs from {b}
    t:  (= x y)
        (\= x y)

    $ aloud speak r t
    x differs from y.
    backslash equals of x and y, end backslash equals.

The right answer is "equals of x and y, end equals." and then "x differs from y." README.md says
that anything but a variable or an underscore "matches itself", and `\_` is the only escape that it
or NOTES.md gives. `check` finds 0 warnings. Add `(= ?a ?b) => {a} equals {b}`, and the two rules
are said to tie on `(= x y)`, which only one of them should match. Likewise,
`(\frac ?a ?b) => {a} over {b}` never speaks `(\frac 1 2)`.

**2. A "more" place keeps its mode, but loses that mode's budget.** The tree `t` is
`(do 1 2 3 … 500)`.

    r:  (do ?xs...) => {xs}
        mode brief
        budget 8

    $ aloud speak r t --mode brief
    1, 2, 3, 4, 5, more place 1.10.1.
    $ aloud expand r t 1.10.1 | wc -w
    495

The right answer is "6, 7, 8, 9, 10, more place 1.20.1.", which it gives if `--mode brief` is
repeated. README.md says that the reading "carries on in that mode whatever `--mode` says", that a
mode's budget is the most words for a tree that starts in it, and, until this review, that such
places "say the same whatever mode you expand them with". Rule 4 in NOTES.md is that she never
hears more than her budget. I take README.md's "The budget may differ" to mean that she may choose
another, and here she chose none.

### For the owner to decide

I saw each of these. They look deliberate, or the documents allow them, but they could mislead.

- **An ordinary place forgets `--mode`.** With `(f ?a _) => f of {a}`, and
  `(f ?a ?b) => f of {a} with flag {b}` in `mode all`, `speak -m all -b 7` reads `(g (f x force))`
  as "g of f place 2, end g". A plain `expand 2` says "f of x", and the flag that the summary hid is
  never heard. Should every place carry its mode, as a "more" place does?
- **"More" can part "cap" from its letter.** With `(say ?x) => {x spelled}` and `(say maxAgeLimit)`,
  `expand 3 -b 7` says "m a x cap, more place 3.4". The rest begins "A g e", which sounds like a
  small a. Should those two words stay together?
- **The first of a list of names isn't spelled,** since it's taken for the kind. With
  `(def ?f ?params) => {f} takes {params spelled}`, `(def f (maxA minB))` is "f takes max A of m i n
  cap B, end max A". The ticket asks for that, and `(?params...)` avoids it.
- **The rule `[] => empty list` matches `()`, and not the name `[]`** in `(cons a [])`. The pattern
  is read as JSON, and README.md doesn't say that one can be.
- **`(... ?x) => spread {x}` is refused.** `\...` works, but no document says so.
- **Some names that sound alike get no warning:** `userid` and `userId`, or `XMLParser` and
  `xml_parser`. Nor do `(f B_CRLF)` and `(f bCRLF)` as two parts of one tree.
- **NOTES.md's open question** behaves as it says. With `(do (say ?x)) => {x}` and
  `(say ?x) => say {x spelled folded}`, expanding the `say` in `(do (say maxAge))` spells the name,
  and expanding the name itself says "max Age".

### What else I tried, and found right

- About 13,000 random trees, with rules that mix modes, ranks, folds, spelling and labels, and that
  drop or reach into lists. At about 108,000 places, the line kept its budget and its summaries
  expanded to the whole reading. Taking out ranks or `spelled` changed no tie and no phrase's words.
- Spelling in Devanagari, Hangul and Greek, with emoji, stray accents, line breaks and numbers.
- Odd JSON numbers and escapes, JSON inside round brackets, a file cut short, a link, pipes, a
  folder, the program's own output, a full disk, and places and budgets out of range.
- Trees and patterns 4,000 deep, 2 million accents on one letter, 200,000 clashes and 15,000 pairs
  of homophones, each in under a second. Spelling 11 MB of Python's trees took 4 s. Time grows with
  the number of rules: reading that file with 3,000 of them took 24 s.

## 2027-01-08, second review, at ba2cbf6

I found three more bugs, all smaller than those above. No code has changed, so those still stand.

### Bugs, worst first

**1. A wrapper is sometimes summarized under its own kind.** So she hears the very word that her
rule got rid of, in place of the code or her own label.

    r:  (do ?xs...) => {xs folded}
        (expr ?e) => {e}
        (call ?f ?a ?b) => {f} of {a} and {b}
        summaries
        (call ?f _...) => call to {f}
    t:  (do (expr (call print a b)))

    $ aloud speak r t
    expr place 2.

The right answer is "print of a and b.", which it gives for `(do (call print a b))`. NOTES.md says
that a node that only wraps another, and has no summary rule, "is summarized as the one that it
wraps", and that a part no longer than its summary is never summarized. With `max_b` in place of
`b`, it rightly says "call to print place 3". A budget shows the same fault without `folded`.

**2. Names that differ only by a Turkish capital get no warning.** `r` is empty.

    t:  (f işlem)
        (f İşlem)
        (f ışık)
        (f Işık)

    $ aloud check r t
    0 warnings for 4 trees.

The right answer is two warnings and exit code 1, as it gives for `şehir` and `Şehir` with `item`
and `Item`. Each pair is one word with and without its capital. NOTES.md says that capitals don't
count as differences, and its rule 6 is that she's warned when two trees sound the same.

**3. A very large budget takes minutes on a tree that's both wide and deep.** `r` is empty, and `t`
is 2 MB of generated code, a table and then a chain of else-ifs:

    (module (table (row 0 v0) … (row 99999 v99999))
      (if (== op 0) (return 0) (if (== op 1) (return 1) … fail)))      ; 3,900 ifs

`speak r t --budget 9999999` took 136 s. It should take about as long as `--full`, which printed
the same bytes in 0.7 s. With 50,000 rows and 2,000 ifs it took 35 s. Such a budget is the only way
to lift the rules' budget from the command line and keep the folds. It's rare, though: a budget of
1,000 took 0.7 s, and Python's library took 4.5 s with the large one.

### For the owner to decide

- **A space beside a sign in a string is silent.** `"rm -rf / tmp"` and `"rm -rf /tmp"` are both
  "quote rm minus rf slash tmp unquote". README.md says so, and `spelled` tells them apart. Should
  a space be spoken unless it's between letters or digits?
- **`check` tries one mode.** With `(g ?a _)` and `(g _ ?b)` under `mode m`, a plain `check` of
  `(g a b)` says "0 warnings", and doesn't say that `m` was never tried.
- **Some ties can't be settled as README.md advises.** The overlap of `(== ?a ?a)` and
  `(== (call ?f ?xs...) ?b)` needs `?xs...` twice, which is refused. It takes a rule for each
  number of arguments.
- **The example rules say "is true" of numbers,** under any operator that the condition mode lacks.
  The test in `(while (!= (name n) 0) (return 1))` is "bang equals of n is true and 0". So it is
  with `>=` and `-`.
- **A rule for `café` misses that name if its accent is a separate character,** with no warning.
- **A name that begins with a digit isn't a kind.** Lisp's `(1+ n)` is "group of 1 plus and n", and
  in a spelled slot `(2dup n)` is "group of 2 d u p and n". No document says so.
- **A comment after a rule is spoken,** though one may follow a setting. `(f ?a) => f of {a} ; TODO`
  speaks the "TODO".
- **Warnings that can't be written are lost with exit code 0,** as with `speak r t 2>/dev/full` on
  a tie. README.md promises 101 for lost "output", which may mean only the standard one.

### What else I tried, and found right

- The rules in NOTES.md for labels, folds, ties and homophones, read against the code.
- Phrases with marks in odd places, homophones listed over several lines, control characters and
  form feeds in trees, a byte order mark in the middle, and a file name that isn't UTF-8.
- Closed input and output, both outputs into one pipe, repeated options, and the largest numbers.
- Trees 4,000 deep whose labels quote them in another mode, with ranks, folds and spelling at once,
  inside a dropped node, and on a small stack.
- `check` on 86 MB of Python's trees, which took 23 s and 1.3 GB.
