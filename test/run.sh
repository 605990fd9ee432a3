#!/bin/sh
# Tests the output and exit codes of the built program, $PROGRAM. It runs in an empty folder.
set -eu

# Runs a command, saves what it prints in the files out and err, and checks its exit code.
expect_exit() {
  expected_code=$1
  shift
  code=0
  "$@" > out 2> err || code=$?
  if [ "$code" != "$expected_code" ]; then
    echo "$*: expected exit code $expected_code, but got $code: $(cat err)"
    exit 1
  fi
}

expect_text() {
  grep -qF -- "$2" "$1" || { echo "expected '$2' in $1, but got: $(cat "$1")"; exit 1; }
}

cat > in <<'END'
offices london paris
parent Acme owns Acme Rail
request one in london for Acme Rail against Bolt
request two in paris for Crux against acme
END
expect_exit 0 "$PROGRAM" run in
expect_text out 'ACCEPTS one'
expect_text out 'REFUSES two: one in london was accepted. They conflict over Acme'

printf 'offices london\n\377\n' > damaged
expect_exit 1 "$PROGRAM" run damaged
expect_text err "line 2: it isn't UTF-8"

expect_exit 2 "$PROGRAM" run missing
expect_text err 'no such file or folder'

for command in 'run in' generate; do
  expect_exit 3 sh -c '"$0" $1 > /dev/full' "$PROGRAM" "$command"
  expect_text err 'the output is incomplete'
done

expect_exit 0 "$PROGRAM" --help
expect_text out usage
