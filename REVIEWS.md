# Reviews

## 2027-01-08, at e64c829

I found two bugs. In the cases below, `r` is the file of rules and `t` is the file of trees.

### Bugs, worst first

**1. A pattern for a name that begins with a backslash matches a different name.** So code is read
as its opposite, with no warning. Prolog's `\=` and `\+` are such names, and so is LaTeX's `\frac`.

    r:  (\= ?a ?b) => {a} differs from {b}
    t:  (= x y)
        (\= x y)

    $ aloud speak r t
    x differs from y.
    backslash equals of x and y, end backslash equals.

The right answer is "equals of x and y, end equals." and then "x differs from y." README.md says
that anything but a variable or an underscore "matches itself", and `\_` is the only escape that it
or NOTES.md gives. `check` finds 0 warnings. Add `(= ?a ?b) => {a} equals {b}`, and the two rules
are said to tie on `(= x y)`, which only one of them should match. Likewise,
`(\frac ?a ?b) => {a} over {b}` never speaks `(\frac 1 2)`.

**2. A "more" place keeps its mode, but loses that mode's budget.** The tree `t` is
`(do 1 2 3 … 500)`.

    r:  (do ?xs...) => {xs}
        mode brief
        budget 8

    $ aloud speak r t --mode brief
    1, 2, 3, 4, 5, more place 1.10.1.
    $ aloud expand r t 1.10.1 | wc -w
    495

The right answer is "6, 7, 8, 9, 10, more place 1.20.1.", which it gives if `--mode brief` is
repeated. README.md says that the reading "carries on in that mode whatever `--mode` says", that a
mode's budget is the most words for a tree that starts in it, and, until this review, that such
places "say the same whatever mode you expand them with". Rule 4 in NOTES.md is that she never
hears more than her budget. I take README.md's "The budget may differ" to mean that she may choose
another, and here she chose none.

### For the owner to decide

I saw each of these. They look deliberate, or the documents allow them, but they could mislead.

- **An ordinary place forgets `--mode`.** With `(f ?a _) => f of {a}`, and
  `(f ?a ?b) => f of {a} with flag {b}` in `mode all`, `speak -m all -b 7` reads `(g (f x force))`
  as "g of f place 2, end g". A plain `expand 2` says "f of x", and the flag that the summary hid is
  never heard. Should every place carry its mode, as a "more" place does?
- **"More" can part "cap" from its letter.** With `(say ?x) => {x spelled}` and `(say maxAgeLimit)`,
  `expand 3 -b 7` says "m a x cap, more place 3.4". The rest begins "A g e", which sounds like a
  small a. Should those two words stay together?
- **The first of a list of names isn't spelled,** since it's taken for the kind. With
  `(def ?f ?params) => {f} takes {params spelled}`, `(def f (maxA minB))` is "f takes max A of m i n
  cap B, end max A". The ticket asks for that, and `(?params...)` avoids it.
- **The rule `[] => empty list` matches `()`, and not the name `[]`** in `(cons a [])`. The pattern
  is read as JSON, and README.md doesn't say that one can be.
- **`(... ?x) => spread {x}` is refused.** `\...` works, but no document says so.
- **Some names that sound alike get no warning:** `userid` and `userId`, or `XMLParser` and
  `xml_parser`. Nor do `(f B_CRLF)` and `(f bCRLF)` as two parts of one tree.
- **NOTES.md's open question** behaves as it says. With `(do (say ?x)) => {x}` and
  `(say ?x) => say {x spelled folded}`, expanding the `say` in `(do (say maxAge))` spells the name,
  and expanding the name itself says "max Age".

### What else I tried, and found right

- About 13,000 random trees, with rules that mix modes, ranks, folds, spelling and labels, and that
  drop or reach into lists. At about 108,000 places, the line kept its budget and its summaries
  expanded to the whole reading. Taking out ranks or `spelled` changed no tie and no phrase's words.
- Spelling in Devanagari, Hangul and Greek, with emoji, stray accents, line breaks and numbers.
- Odd JSON numbers and escapes, JSON inside round brackets, a file cut short, a link, pipes, a
  folder, the program's own output, a full disk, and places and budgets out of range.
- Trees and patterns 4,000 deep, 2 million accents on one letter, 200,000 clashes and 15,000 pairs
  of homophones, each in under a second. Spelling 11 MB of Python's trees took 4 s. Time grows with
  the number of rules: reading that file with 3,000 of them took 24 s.
