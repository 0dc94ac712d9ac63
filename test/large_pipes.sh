#!/bin/sh
# Long pipes, and many of them.
set -eu
. "$(dirname "$0")/helpers.sh"

robbed='while read -r line; do cat > /dev/null; done'

# These lines take more room than a pipe's text gets in memory.
seq -f 'INV-%010.0f' 1000000 > million
check "a million lines" 1 million sh -c "cat million | $robbed"
says 'Lines probably lost (999999 of 1000000 in the pipe from cat):'
sed -n 's/^ *[0-9]*  INV/INV/p' "$out" > ../lost
tail -n +2 million | cmp -s - ../lost || fail "expected other lines"

check "a million lines to send again" 1 --lost million sh -c "cat million | $robbed"
tail -n +2 million | cmp -s - "$out" || fail "expected other lines"

check "a million lines, taken before the loop begins" 1 million sh -c \
  'sort million | { cat > /dev/null; read -r line; }'
says 'Lines probably lost (1000000 of 1000000 in the pipe from sort):'
says '      1  INV-0000000001'

check "a theft after a million lines that weren't kept" 1 million sh -c \
  'cat million | perl -e "read STDIN, \$all, 14800000; system q(cat > /dev/null); @rest = <STDIN>"'
says 'of 1000000 in the pipe from cat):'
says '  999999  INV-0000999999'
never_says '?'

rm million

zeros='zeros() { dd if=/dev/zero bs=1M count="$1" status=none; }'

# stays_small CODE COMMANDS expects them to cost us little memory.
stays_small() {
  check "$2" "$1" list bash -c "$zeros; $2; grep VmHWM /proc/\$PPID/status"
  [ "$(awk '/VmHWM/ { print $2 }' "$err")" -lt 150000 ] || fail "it took too much memory"
}

# With no room on the disk, only dropping the text keeps this small.
(
  ulimit -f 1000
  stays_small 3 'zeros 1024 | cat list - | cat > /dev/null'
  check "text that has to stay in memory" 3 list sh -c \
    "$zeros; zeros 30 | cat list - | { head -c 20M > /dev/null; wc -c; }"
  says '20971520  head'
)

stays_small 3 'truncate -s 1G zeros; tar -b 1024 -c . | cat > /dev/null'
stays_small 3 'zeros 300 | cat list - | { cat > /dev/null; true; }'
stays_small 3 '{ zeros 200 & zeros 200; } | cat > /dev/null'
stays_small 3 'zeros 4 > list; for _ in $(seq 60); do cat list | cat > /dev/null; done'

# No job reads its pipe until they've all begun.
ulimit -n 100
check "more pipes at once than descriptors" 0 --timeout 60s list bash -c '
  mkfifo gate; exec 3<> gate
  for _ in $(seq 150); do cat list | { echo; read -r -u 3 go; while read -r line; do :; done; } & done |
    { head -n 150 > ready; cat ready >&3; }'
says 'a subshell of bash: 4,500 bytes in 150 pipes'
