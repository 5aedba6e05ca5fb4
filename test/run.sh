#!/bin/sh
# Tests the output and exit codes of the built program, $PROGRAM. It runs in an empty folder.
set -eu

# Runs a command, saves what it prints in the files out and err, and checks its exit code.
expect_exit() {
  expected_code=$1
  shift
  code=0
  "$@" > out 2> err || code=$?
  if [ "$code" != "$expected_code" ]; then
    echo "$*: expected exit code $expected_code, but got $code: $(cat err)"
    exit 1
  fi
}

expect_text() {
  grep -qF -- "$2" "$1" || { echo "expected '$2' in $1, but got: $(cat "$1")"; exit 1; }
}

cat > records <<'END'
shed north capacity 900t
2027-01-03 06:00 survey north 100t±10%
END
expect_exit 0 "$PROGRAM" records
expect_text out 'north   90.00 t  110.00 t'

echo '2027-01-04 06:00 survey north 50t±10%' >> records
expect_exit 1 "$PROGRAM" < records
expect_text out 'contradict each other by at least 35.00 t'

if [ -w /dev/full ]; then
  expect_exit 3 sh -c '"$PROGRAM" records > /dev/full'
  expect_text err 'the report is incomplete'
fi

printf '\377' > binary
expect_exit 2 "$PROGRAM" < binary
expect_text err 'UTF-8'

expect_exit 2 "$PROGRAM" missing
expect_text err 'no such file or folder'

expect_exit 0 "$PROGRAM" --help
expect_text out usage
