#!/bin/sh
# Merges a topic of 100,000 members, who are each in about ten topics, and checks it with verify.
set -eu
. "$(dirname "$0")/helpers.sh"

# Everyone is in 0 and 2, every fourth member is in 1, and each is in eight of 1,000 small topics.
"$PROGRAM" init db
"$PROGRAM" threshold db 20000
awk 'BEGIN {
  srand(1)
  for (m = 0; m < 100000; m++) {
    print "join", m, 0; print "join", m, 2
    if (m % 4 == 0) print "join", m, 1
    for (i = 0; i < 8; i++) print "join", m, 10 + int(1000 * rand())
  }
}' | "$PROGRAM" apply db

"$PROGRAM" merge db 0 1 > out
diff - out << END
merged 0 into 1: 75000 moved, 25000 there already
unlinked 0 and 1
unlinked 0 and 2
0: 2 -> 0
1: 2 -> 1
2: 2 -> 1
END
test "$("$PROGRAM" members db 0)" = ""
test "$("$PROGRAM" members db 1 | wc -l)" -eq 100000

# A second run of this batch would move the newcomer.
code=0
printf 'merge 1 3\njoin 100000 1\n' | "$PROGRAM" apply db 2> err || code=$?
test "$code" = 2
expect_start "$(cat err)" "knit: line 1: this merge"

printf 'join 100000 1\nmerge 1 3\n' | "$PROGRAM" --cache-pages 5000 apply db > out
expect_start "$(tail -n 1 out)" "100002 joined, 100001 left, 0 unchanged"
expect_start "$("$PROGRAM" why db 2 3)" "linked, 100000 shared"
expect_start "$("$PROGRAM" verify db)" "ok: 2 topics, 1 link, highest number 1"
