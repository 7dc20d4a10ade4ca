#!/bin/sh
# Fails each sync of an edit in turn, and checks all that the built program says. Its runtime also
# complains of a file that's dropped after a failed sync, which a simulated command's output lacks.
#
# A development build logs each failed call as well, so this only passes with `--thorough`.
set -eu

if ! strace -o trace true 2> err; then
  echo "strace can't run here" > "$SKIP_FILE"
  exit 0
fi

# Takes the sync to fail, the exit code, member 5's topic afterward, and the message.
merge_fails_at() {
  code=0
  strace -f -o trace -e inject=fsync,fdatasync:error=EIO:when="$1" "$PROGRAM" merge db 1 2 \
    > out 2> err || code=$?
  echo "knit: $4" | diff - err
  test "$code $("$PROGRAM" topics db 5)" = "$2 $3"
}

start() {
  rm -rf db
  "$PROGRAM" init db > out
  "$PROGRAM" join db 5 1 > out
}

error="the system reported an error"
start
merge_fails_at 1 1 1 "\"db/redo.draft\": $error"
merge_fails_at 2 1 2 "\"db\": $error, and the edit may have been saved"

# The next edit fails as it finishes that one, so nothing of its own is saved.
merge_fails_at 1 1 2 "\"db\": $error"
merge_fails_at 2 1 2 "\"db/pages\": $error"

start
merge_fails_at 3 0 2 \
  "the edit is saved, but stays in the redo log until the next one: \"db/pages\": $error"

# `init` syncs too, whether or not there's a database already.
for arguments in "1 new" "2 new" "3 new" "1 db" "2 db"; do
  rm -rf new
  set -- $arguments
  code=0
  strace -f -o trace -e inject=fsync,fdatasync:error=EIO:when="$1" "$PROGRAM" init "$2" \
    > out 2> err || code=$?
  test "$code $(wc -l < err)" = "1 1"
  grep -q "^knit: .*: $error$" err
done
