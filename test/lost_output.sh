#!/bin/sh
# Tests what the built program does when its output can't be written.
set -eu

[ -c /dev/full ] || { echo 'there is no /dev/full' > "$SKIP_FILE"; exit 0; }

# Runs the program with the caller's standard output.
expect_lost() {
  code=0
  "$PROGRAM" "$@" 2> err || code=$?
  told=$(grep -v '^warning: ' err || true)
  if [ "$code" != 101 ] || [ "$told" != "The program couldn't write its standard output." ]; then
    echo "$*: expected exit code 101 and a message, but got $code and '$told'" >&2
    exit 1
  fi
}

: > rules
echo '(f x)' > no_warnings
echo '(f x) (F x)' > one_warning
awk 'BEGIN { print "(f x)"; for (n = 0; n < 20000; n++) print "(F x)" }' > many_warnings
for trees in no_warnings one_warning many_warnings; do
  for command in "speak rules $trees" "expand rules $trees 1" "check rules $trees"; do
    expect_lost $command > /dev/full
    expect_lost $command >&-
  done
done

# A slow reader loses nothing.
{ "$PROGRAM" check rules many_warnings 2> err || echo $? > code; } | { sleep 3; cat > out; }
echo 1 | diff - code
diff /dev/null err
[ "$(wc -l < out)" -eq 20001 ]

# A closed pipe ends it quietly, even if SIGPIPE is ignored.
(trap '' PIPE; "$PROGRAM" check rules many_warnings 2> err || echo $? > code) | true
echo 141 | diff - code
diff /dev/null err
