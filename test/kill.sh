#!/bin/sh
# Kills the built program at many moments of a batch, which then has to be all there or all missing.
set -eu

awk 'BEGIN { for (i = 0; i < 20000; i++) print "add", i, (i + 1) % 20000 }' > ring
sed 's/^add/remove/' ring > no_ring
"$PROGRAM" init db

for delay in 0.001 0.01 0.02 0.03 0.04 0.05 0.06 0.08 0.1 0.15 0.2 0.3; do
  "$PROGRAM" --cache-pages 50 apply db ring > /dev/null &
  writer=$!
  sleep "$delay"
  kill -9 "$writer" 2> /dev/null || true  # It may have finished.
  code=0
  wait "$writer" || code=$?

  case "$code $("$PROGRAM" verify db)" in
    "0 ok: 20000 topics, 20000 links, highest number 2"*) ;;
    "137 ok: 20000 topics, 20000 links, highest number 2"*) ;;
    "137 ok: 0 topics, 0 links"*) ;;
    *) echo "a kill after $delay s gave exit code $code, and a wrong state"; exit 1 ;;
  esac

  "$PROGRAM" apply db no_ring > /dev/null
  test "$(ls db)" = pages
done
