#!/bin/sh
# Tests the output and exit codes of the built program, $PROGRAM. It runs in an empty folder.
set -eu

# Runs a command, saves what it prints in the files out and err, and checks its exit code.
expect_exit() {
  expected_code=$1
  shift
  code=0
  "$@" > out 2> err || code=$?
  if [ "$code" != "$expected_code" ]; then
    echo "$*: expected exit code $expected_code, but got $code: $(cat err)"
    exit 1
  fi
}

expect_text() {
  grep -qF -- "$2" "$1" || { echo "expected '$2' in $1, but got: $(cat "$1")"; exit 1; }
}

expect_exit 0 "$PROGRAM" init db
expect_exit 0 "$PROGRAM" add db 1 2
expect_exit 0 "$PROGRAM" add db 2 3
expect_exit 0 "$PROGRAM" add db 3 1
expect_exit 0 "$PROGRAM" top db
printf '1 2\n2 2\n3 2\n' | diff - out

expect_exit 2 "$PROGRAM" top missing
expect_text err 'no database'

# A batch that's cut off saves nothing, however many reads it takes. No cut here follows a newline,
# since each line has 18 bytes and each cut is odd.
awk 'BEGIN { for (i = 100000; i < 130000; i++) print "add", i, i + 1 }' > batch
cp db/pages before
for size in 4095 4097 65535 65537 539999; do
  head -c "$size" batch > cut
  for command in 'cat cut | "$PROGRAM" apply db' '"$PROGRAM" apply db < cut' '"$PROGRAM" apply db cut'
  do
    expect_exit 2 sh -c "$command"
    expect_text err "line $((size / 18 + 1)): it doesn't end with a newline"
    test ! -s out
    cmp before db/pages
  done
done

# An edit stands even if its output can't be written.
if [ -w /dev/full ]; then
  expect_exit 4 sh -c '"$PROGRAM" add db 3 4 > /dev/full'
  expect_text err 'output was lost'
  expect_exit 0 "$PROGRAM" core db 4
  expect_text out '4 1'
fi

expect_exit 0 "$PROGRAM" --help
expect_text out usage
