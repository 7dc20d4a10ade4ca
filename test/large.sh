#!/bin/sh
# Runs large graphs of several shapes through the built program, and checks each against a full
# recalculation.
set -eu
. "$(dirname "$0")/helpers.sh"

# Prints edits for links among 60,000 topics, a few of which are very popular.
community() {
  awk -v verb="$1" -v count="$2" 'BEGIN {
    srand(1)
    for (i = 0; i < count; i++) {
      a = int(60000 * rand() ^ 3); b = int(60000 * rand() ^ 3)
      if (a != b) print verb, a, b
    }
  }'
}

"$PROGRAM" init community
community add 300000 | "$PROGRAM" apply community
"$PROGRAM" verify community

# The cache is now far smaller than the file.
community remove 20000 | "$PROGRAM" --cache-pages 500 apply community
"$PROGRAM" verify community

# One command's output can feed another on the same database.
"$PROGRAM" neighbors community 0 | sed 's/^/remove 0 /' | "$PROGRAM" apply community
expect_start "$("$PROGRAM" core community 0)" "0 0"
community remove 300000 | "$PROGRAM" apply community
expect_start "$("$PROGRAM" verify community)" "ok: 0 topics, 0 links"

# One link promotes a whole ring, and one demotes it.
"$PROGRAM" init ring
awk 'BEGIN { for (i = 1; i < 200000; i++) print "add", i, i + 1 }' | "$PROGRAM" apply ring
test "$("$PROGRAM" add ring 1 200000 | grep -c '1 -> 2')" = 200000
expect_start "$("$PROGRAM" verify ring)" "ok: 200000 topics, 200000 links, highest number 2"
test "$("$PROGRAM" remove ring 7 8 | grep -c '2 -> 1')" = 200000
expect_start "$("$PROGRAM" verify ring)" "ok: 200000 topics, 199999 links, highest number 1"

"$PROGRAM" init star
awk 'BEGIN { for (i = 1; i <= 200000; i++) print "add", 0, i }' | "$PROGRAM" apply star
expect_start "$("$PROGRAM" verify star)" "ok: 200001 topics, 200000 links, highest number 1"

"$PROGRAM" init clique
awk 'BEGIN { for (a = 0; a < 200; a++) for (b = 0; b < a; b++) print "add", a, b }' |
  "$PROGRAM" apply clique
expect_start "$("$PROGRAM" verify clique)" "ok: 200 topics, 19900 links, highest number 199"
