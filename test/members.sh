#!/bin/sh
# Runs large sets of memberships through the built program, and checks each with verify.
set -eu
. "$(dirname "$0")/helpers.sh"

# Ten topics have the same 100,000 members.
"$PROGRAM" init crowd
expect_start "$("$PROGRAM" threshold crowd 100000)" "threshold 100000: 0 linked, 0 unlinked"
awk 'BEGIN { for (m = 0; m < 100000; m++) for (t = 0; t < 10; t++) print "join", m, t }' |
  "$PROGRAM" apply crowd
expect_start "$("$PROGRAM" verify crowd)" "ok: 10 topics, 45 links, highest number 9"
test "$("$PROGRAM" members crowd 3 | wc -l)" -eq 100000

test "$("$PROGRAM" leave crowd 500 3 | grep -c '^unlinked')" = 9
expect_start "$("$PROGRAM" why crowd 3 4)" "not linked, 99999 shared"
test "$("$PROGRAM" join crowd 500 3 | grep -c '^linked')" = 9
expect_start "$("$PROGRAM" verify crowd)" "ok: 10 topics, 45 links, highest number 9"

# One moderator is in 300 topics, of which 20 share another member.
"$PROGRAM" init site
awk 'BEGIN { for (t = 0; t < 300; t++) { print "join", 1, t; if (t < 20) print "join", 2, t } }' |
  "$PROGRAM" apply site
expect_start "$("$PROGRAM" verify site)" "ok: 300 topics, 44850 links, highest number 299"
expect_start "$("$PROGRAM" --cache-pages 50 threshold site 2)" "threshold 2: 0 linked, 44660 unlinked"
expect_start "$("$PROGRAM" verify site)" "ok: 20 topics, 190 links, highest number 19"
expect_start "$("$PROGRAM" threshold site 1)" "threshold 1: 44660 linked, 0 unlinked"
"$PROGRAM" topics site 1 | sed 's/^/leave 1 /' | "$PROGRAM" apply site
expect_start "$("$PROGRAM" verify site)" "ok: 20 topics, 190 links, highest number 19"
