#!/bin/sh
# Runs merges and thresholds that are only quick if their links come and go in a good order.
set -eu
. "$(dirname "$0")/helpers.sh"

# Each takes a second or two, and a bad order takes minutes.
cpu_seconds=20

expect_line() {
  grep -q "^$1" out || fail "expected '$1...', but got: $(head -n 3 out)"
}

expect_sound() {
  "$PROGRAM" verify db > out
  expect_line "ok: $1"
}

# Starts a database with this threshold and the edits in standard input.
load() {
  rm -rf db
  "$PROGRAM" init db > out
  "$PROGRAM" threshold db "$1" > out
  "$PROGRAM" apply db > out
}

# A ring-shaped ladder has three links for each topic, and 400 get their third from topic 1.
awk -v n=50000 'BEGIN {
  for (i = 0; i < n; i++) {
    a = 100 + 2*i; b = 100 + 2*((i+1) % n)
    print "add", a, b; print "add", a+1, b+1
    if (i % 250) print "add", a, a+1; else { print "join", m++, a; print "join", m++, a+1 }
  }
  for (j = 0; j < 100000; j++) {
    print "join", j, 1
    if (j >= m) for (t = 3; t < 12; t++) print "join", j, t
  }
}' | load 1
quickly merge db 1 2
test "$(grep -c '^unlinked' out) $(grep -c '^linked' out) $(grep -c -- '->' out)" = "409 409 2"
echo "merge 2 1" | quickly apply db
expect_line "409 added, 409 removed"
expect_line "9 promoted, 9 demoted"
expect_sound "100010 topics, 150245 links"

# Each member of topic 0 is also in one of a separate pair, and the lowest has the newest pair.
awk -v n=100000 'BEGIN {
  for (m = 0; m < n; m++) print "add", 2*m+2, 2*m+3
  for (m = 0; m < n; m++) { print "join", n-m, 0; print "join", n-m, 2*m+2 }
}' | load 1
quickly merge db 0 1
expect_line "merged 0 into 1: 100000 moved"
expect_sound "200001 topics, 200000 links"

# The same pairs are linked by hand from the highest down, and a threshold links them to topic 0.
awk -v n=50000 'BEGIN {
  for (m = n-1; m >= 0; m--) print "add", 2*m+2, 2*m+3
  for (m = 0; m < n; m++) { print "join", m, 0; print "join", m, 2*m+2 }
}' | load 2
quickly threshold db 1
expect_line "threshold 1: 50000 linked, 0 unlinked"
expect_sound "100001 topics, 100000 links"
