#!/bin/sh
# Every way of using a pipe, and several readers at once. None may change what the script sees.
set -eu
. "$(dirname "$0")/helpers.sh"
cc -w -pthread -o reader "$(dirname "$0")/reader.c"
cc -w -o relay "$(dirname "$0")/relay.c"
seq 5000 > long
seq 100000 > longer

loop='while read -r line; do ./reader "$0"; done'

for way in readv preadv2 splice thread; do
  check "$way" 1 list sh -c "cat list | $loop" "$way"
  says 'It took 24 bytes'
  says '5  INV-5'
done

# loses LIST FEEDER THIEF expects the thief to take all but the first line.
loses() {
  check "$2 | $3" 1 "$1" sh -c "$2 | while read -r line; do $3 > /dev/null; done"
  never_says uncertain
  sed -n '/^Lines probably lost/,/^$/s/^ *\([0-9]*\)  /\1:/p' "$out" > ../lost
  grep -n '' "$1" | tail -n +2 | cmp -s - ../lost || fail "expected other lines"
}

for thief in cat './relay splice-twice'; do
  for way in vectors sendfile splice splice-twice offset pread mmap; do
    loses list "./relay $way < list" "$thief"
    says 'in the pipe from relay'
  done

  for way in vectors splice splice-twice tee vmsplice; do
    loses list "cat list | ./relay $way" "$thief"
    says 'in the pipe from relay'
  done

  loses longer 'cat longer' "$thief"
  loses longer './relay splice-twice < longer' "$thief"
  loses longer './relay sendfile < longer' "$thief"
done

check "a process that can't be inspected" 3 list sh -c "cat list | $loop" private
says 'Where the 30 bytes in the pipe from cat went:'
says '24  uncertain'
says 'Lines in doubt (4 of 5 in the pipe from cat):'
says '5  INV-5'
never_says 'Likely thief'

check "a private process that's the last to hold the pipe" 3 list sh -c \
  'cat list | { read -r line; exec ./reader private-late; }'
says 'Where the 18 bytes in the pipe from cat went:'
says '12  uncertain'

check "a private process that leaves the pipes alone" 0 list sh -c \
  "cat list | { read -r line; }; cat list | $loop" private-elsewhere

# Each of these saves what it got, so its share in the report can be checked to the byte. The pipe
# is full before they start.
for name in one two three; do cp "$(command -v dd)" "$name"; done
racers='exec 3<&0
  for name in one two three; do "./$name" bs=7 status=none of="$0/got-$name" <&3 & done
  wait
  read -r line'
check "readers that race" 1 long sh -c "cat long | { read -r first; $racers; }" "$TMPDIR"
never_says uncertain
for name in one two three; do
  size=$(wc -c < "$TMPDIR/got-$name")
  [ "$size" = 0 ] || says " $size  $name"
done

check "readers that race for a trickle" 1 long sh -c "
  while read -r line; do echo \$line; done < long | { ./one bs=1 count=1 of=/dev/null; $racers; }" "$TMPDIR"
says 'Where the 23,893 bytes in the pipe'
[ "$(cat "$TMPDIR"/got-* | wc -c)" = 23892 ] || fail "the readers got other bytes"

check "a read with a time limit, while another waits" 0 --timeout 30s list bash -c '
  mkfifo gate
  { cat list; read -r go < gate; } | {
    for _ in 1 2 3 4 5; do read -r line; done
    cat <&0 &
    sleep 0.2
    timeout 0.2 head -n 1
    read -r -t 0.2 line
    echo > gate
    read -r line
  }'

check "a writer whose reader has gone" 3 --timeout 30s list bash -c \
  'while cat list; do :; done | head -n 7; sed ":a; p; ba" list | head -n 1
  exit ${PIPESTATUS[0]}'
says 'exited with 141'

head -c 3000000 /dev/urandom > noise
check "what goes through is unchanged" 3 noise sh -c 'cat noise | gzip | gzip -d | cmp - noise'
says 'exited with 0'
