#!/bin/sh
# A run that's cut short still gives its report, and leaves nothing behind.
set -eu
. "$(dirname "$0")/helpers.sh"

hang='trap "" INT TERM; sleep 60 & echo $! > "$0"; wait'
theft='while read -r line; do cat; done < list'
pid_file=$PWD/../pid

left_nothing() {
  [ -z "$(ls -A "$TMPDIR")" ] || fail "the copy was left behind"
  ! grep -qs '^State:.[RSTt]' "/proc/$(cat "$pid_file")/status" || fail "a process was left running"
  rm "$pid_file"
}

check "a timeout" 3 --timeout 2s list sh -c "read -r line < list; $hang" "$pid_file"
says "the script was stopped"
left_nothing

check "a timeout after a theft" 1 --timeout 2s list sh -c "$theft; $hang" "$pid_file"
says 'Likely thief: cat'
says 'cut short'
left_nothing

check "a script that's never idle" 3 --timeout 300ms list sh -c 'while :; do read -r a < list; done'

check "a daemon" 3 --timeout 2s list sh -c 'setsid sleep 60 & echo $! > "$0"' "$pid_file"
logs "waiting for the script's background jobs"
says 'exited with 0'
left_nothing

case="a signal" code=0
"$PROGRAM" list sh -c "$theft; $hang" "$pid_file" > "$out" 2> "$err" &
for _ in $(seq 300); do [ -s "$pid_file" ] || sleep 0.1; done
kill -TERM $!
wait $! || code=$?
[ "$code" = 143 ] || fail "expected to end by SIGTERM, but got $code"
says 'Likely thief: cat'
left_nothing

# Our own descriptor for the list mustn't keep a lock that the script has let go of.
check "a lock on the list" 0 --timeout 30s list sh -c \
  'for turn in 1 2; do { flock 0; read -r line; } < list; done'

check "a lock that isn't waited for" 0 list sh -c \
  'for turn in $(seq 20); do { flock -n 0 || exit 9; read -r line; } < list; done'
says 'exited with 0'
