#!/bin/sh
# Long lists, and long loops.
set -eu
. "$(dirname "$0")/helpers.sh"

seq 1000000 > million
check "a million lines" 1 million sh -c 'while read -r line; do cat > /dev/null; done < million'
says 'Lines probably lost (999999 of 1000000)'
says '1000000  1000000'

check "a million lines to send again" 1 --lost million sh -c \
  'for turn in 1 2; do while read -r line; do cat > /dev/null; done < million; done'
tail -n +2 million | cmp -s - "$out" || fail "expected other lines"

seq 2000 > long
check "a thousand thieves" 1 long bash -c 'while read -r line; do head -n 1; done < long'
says 'Lines probably lost (1000 of 2000)'

# No job ends until they've all read a line.
mkfifo gate
check "many jobs at once, each with its own opening" 0 --timeout 60s list bash -c '
  exec 3<> gate
  for _ in $(seq 300); do { read -r line; echo; read -r -u 3 go; } < list & done |
    { head -n 300 > ready; cat ready >&3; }'
says '1,800 bytes in 300 openings'

# looks_up COMMAND CODE runs it on 60 openings of a 7 MB list. The last 50 mustn't each cost a copy.
looks_up() {
  check "memory for $1" "$2" million bash -c '
    for turn in $(seq 60); do
      { '"$1"'; } < million > /dev/null
      case $turn in 10 | 60) grep VmHWM "/proc/$PPID/status" ;; esac
    done'
  growth=$(awk '/VmHWM/ { before = after; after = $2 } END { print before ? after - before : "?" }' "$err")
  [ "$growth" -lt 70000 ] || fail "the peak grew by $growth KB"
}

looks_up 'read -r header; head -n 1' 3
looks_up 'head -n 1; read -r line' 1
looks_up 'read -r line; perl -e "sysseek STDIN, 0, 0"' 3
looks_up 'read -r line; sleep 0' 0
looks_up 'read -r line' 0

# Each of these is nearly as long as a variable can be, and has a slash for nearly every byte.
(
  for name in A B C D E F G H; do export "$name=$PWD/new$(printf '%0130000d' 0 | tr 0 /)"; done
  check "long variables that look like paths" 3 list sh -c 'test "$D" = "$PWD${D#"$PWD"}"'
  says 'exited with 0'
)

ulimit -n 100
seq 300 > short
check "more openings than descriptors" 0 short bash -c \
  'while read -r line; do head -n 1 short; done < short'
says 'in 300 openings'
