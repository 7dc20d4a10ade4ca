# Helpers that the scripts share. It has no #! line, so it isn't run as a test itself.

# Stops the script. One that tries several cases names the current one in $title.
fail() {
  echo "${title:+$title: }$1"
  exit 1
}

expect_start() {
  case "$1" in "$2"*) ;; *) fail "expected '$2...', but got: $1" ;; esac
}

# Runs the program for at most $cpu_seconds, and saves its output in the file out. The limit is on
# CPU time, which a busy machine doesn't use up.
quickly() {
  (ulimit -t "$cpu_seconds" && exec "$PROGRAM" "$@") > out || fail "$*: failed or stalled"
}
