#!/bin/sh
# Runs the deepest trees that are allowed, and very wide and very many ones, through each command.
set -eu

repeat() { awk -v count="$1" -v text="$2" 'BEGIN { while (count-- > 0) printf "%s", text }'; }

expect_words() {
  words=$(wc -w < out)
  [ "$words" -eq "$1" ] || { echo "expected $1 words, but got $words"; exit 1; }
}

cat > rules <<'END'
(not ?x) => not {x}
(do ?steps...) => {steps}
(skip _) => {}
END

{ repeat 4000 '(not '; printf x; repeat 4000 ')'; } > deep
{ repeat 4000 '["not",'; printf '"x"'; repeat 4000 ']'; } >> deep
"$PROGRAM" speak rules deep > out
expect_words 8002
"$PROGRAM" speak rules deep --budget 3000 > out
expect_words 6000
"$PROGRAM" expand rules deep 8000 > out
echo 'not x.' | diff - out
"$PROGRAM" check rules deep > out
echo '0 warnings for 2 trees.' | diff - out

{ printf '(skip '; repeat 3999 '(not '; printf x; repeat 4000 ')'; } > dropped
"$PROGRAM" expand rules dropped 2 > out
expect_words 4000
"$PROGRAM" expand rules dropped 4000 > out
echo 'not x.' | diff - out

{ printf '(do '; repeat 200000 '(f a b)'; printf ')'; } > wide
"$PROGRAM" speak rules wide > out
expect_words 1400000
"$PROGRAM" speak rules wide --budget 9 > out
echo 'f place 2, f place 3, more place 1.4.' | diff - out
"$PROGRAM" expand rules wide 1.399998 > out
echo 'f of a and b, end f.' | diff - out

awk 'BEGIN { for (n = 0; n < 200000; n++) print "(not " n ")" }' > many
"$PROGRAM" check rules many > out
grep -q '^0 warnings' out

# Every label quotes the rest of a long chain, wherever the phrase has its words and whatever the
# chain ends in. Each run takes about a second, unless each label reads all that it quotes.
printf x > name
{ printf '(f'; repeat 5000 ' a'; printf ')'; } > list
{ printf '"a'; repeat 5000 ' a'; printf '"'; } > string
for last in name:1 list:10003 string:5003; do
  { repeat 3999 '(+ '; cat "${last%:*}"; repeat 3999 ' y)'; } > chain
  for _ in $(seq 50); do cat chain; done > chains
  for rule in '?b) => add {a} {b}' '?b) => {a} plus {b}' '?b) => {a} {b}' '_) => {a}'; do
    printf '%s\n' "(+ ?a $rule" summaries '(+ ?a _) => sum of {a}' > rules
    timeout 20 "$PROGRAM" speak rules chains > out || { echo "failed on $rule, $last"; exit 1; }
    per_link=$(($(echo "${rule#*>}" | wc -w) - 1))
    expect_words $((50 * (3999 * per_link + ${last#*:})))
  done
done

# A group at every level, a group under the longest chain of wrappers, and very many operands. The
# rules only reach into place 2, so there the groups belong to that list.
cat > rules <<'END'
(not ?x) rank 3 => not {x operand}
(all ?xs...) rank 3 left => {xs operand}
(wrap ?x) => {x}
(do (all ?xs...)) => {xs}
summaries
(not ?x) => {x}
(wrap ?x) => {x}
END

timeout 20 "$PROGRAM" speak rules deep > out
expect_words $((2 * (4001 + 2 * 3999)))
"$PROGRAM" expand rules deep 8000 > out
echo 'open not x close.' | diff - out

{ printf '(do (all y '; repeat 3997 '(wrap '; printf '(not x'; repeat 4000 ')'; } > wrapped
timeout 20 "$PROGRAM" expand rules wrapped 2 > out
echo 'y, open not x close.' | diff - out
sed 's/^(do/(wrap/' wrapped | timeout 20 "$PROGRAM" speak rules - > out
echo 'y, open not x close.' | diff - out

{ printf '(do (all '; repeat 200000 '(not x)'; printf '))'; } > operands
timeout 20 "$PROGRAM" expand rules operands 2 > out
expect_words $((4 * 200000 - 2))

# Spelling at the bottom of the deepest tree, under labels that all quote it, and in a very long
# name. The rules only reach into place 2 of the second tree, so that list has all the words.
cat > rules <<'END'
(say ?x) => {x spelled}
(do (say ?x)) => {x}
(not ?x) => not {x}
summaries
(not ?x) => {x}
END

{ printf '(say '; repeat 3998 '(not '; repeat 250000 'aB_'; repeat 3999 ')'; } > spelled
timeout 20 "$PROGRAM" speak rules spelled > out
expect_words $((3998 + 4 * 250000))
timeout 20 "$PROGRAM" check rules spelled > out
echo '0 warnings for 1 tree.' | diff - out
{ printf '(do '; cat spelled; printf ')'; } | timeout 20 "$PROGRAM" expand rules - 2 > out
expect_words $((3998 + 4 * 250000))

# A short call under the longest chain of wrappers, and the last pages of a very long list of them.
cat > rules <<'END'
(do ?steps...) => {steps folded}
(wrap ?x) => {x}
(call ?f ?a ?b) => {f} of {a} and {b}
summaries
(call ?f _...) => call to {f}
mode brief
budget 8
END

{ printf '(do '; repeat 3998 '(wrap '; printf '(call f a b'; repeat 4000 ')'; } > wrapped
timeout 20 "$PROGRAM" speak rules wrapped > out
echo 'f of a and b.' | diff - out

{ printf '(do '; repeat 200000 '(wrap (call f a b))'; printf ')'; } > wide
timeout 20 "$PROGRAM" expand rules wide 1.1199988.1 > out
echo 'f of a and b, more place 1.1199994.1.' | diff - out
