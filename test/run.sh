#!/bin/sh
# Tests the output and exit codes of the built program, $PROGRAM. It runs in an empty folder.
set -eu

# Runs a command, saves what it prints in the files out and err, and checks its exit code.
expect_exit() {
  expected_code=$1
  shift
  code=0
  "$@" > out 2> err || code=$?
  if [ "$code" != "$expected_code" ]; then
    echo "$*: expected exit code $expected_code, but got $code: $(cat err)"
    exit 1
  fi
}

expect_text() {
  grep -qF -- "$2" "$1" || { echo "expected '$2' in $1, but got: $(cat "$1")"; exit 1; }
}

printf 'genes a\n+2 a\n' > model
printf 'a,fitness\n0,0\n1,2\n' > expected
expect_exit 0 "$PROGRAM" scores model
diff expected out

# A pipe can only be read once.
cat model | expect_exit 0 "$PROGRAM" scores /dev/stdin
diff expected out

printf 'genes a\n+2 b\n' > typo
expect_exit 1 "$PROGRAM" scores typo
expect_text err 'typo:2: '

# A file and a pipe give the same line and advice for a model in Windows-1252.
printf 'genes a b\n+3 a # caf\351\n' > latin
expect_exit 1 "$PROGRAM" peaks latin
expect_text err 'latin:2: '
expect_text err 'save the file as UTF-8'
sed 's|latin|/dev/stdin|' err > expected
cat latin | expect_exit 1 "$PROGRAM" peaks /dev/stdin
diff expected err
diff /dev/null out

expect_exit 2 "$PROGRAM" scores missing
expect_text err 'no such file or folder'

expect_exit 0 "$PROGRAM" --help
expect_text out usage
