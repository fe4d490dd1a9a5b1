#!/bin/sh
# Tests what the built program does when its output can't be written.
set -eu

[ -c /dev/full ] || { echo 'there is no /dev/full' > "$SKIP_FILE"; exit 0; }

# Runs the program with the caller's standard output.
expect_lost() {
  code=0
  "$PROGRAM" "$@" 2> err || code=$?
  told=$(grep -v '^warning: ' err || true)
  if [ "$code" != 101 ] || [ "$told" != "The program couldn't write its standard output." ]; then
    echo "$*: expected exit code 101 and a message, but got $code and '$told'" >&2
    exit 1
  fi
}

: > rules
echo '(f x) (F x)' > one_warning
expect_lost check rules one_warning > /dev/full
