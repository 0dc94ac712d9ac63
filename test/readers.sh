#!/bin/sh
# Every way of moving a position, and several readers at once.
set -eu
. "$(dirname "$0")/helpers.sh"
cc -w -pthread -o reader "$(dirname "$0")/reader.c"

loop='while read -r line; do ./reader "$0"; done'

for way in readv preadv2 sendfile splice seek thread; do
  check "$way" 1 list sh -c "$loop < list" "$way"
  says 'Likely thief: reader'
  says 'It took 24 bytes'
done

check "an exec by a thread" 1 list sh -c "$loop < list" exec
says 'Likely thief: cat'
says 'Started by: sh > reader'

for way in pread mmap unshare nothing; do
  check "$way" 0 list sh -c "$loop < list" "$way"
  says 'to take any: reader'
done

for way in flock process opening ask ask-opening; do
  check "lock-$way" 0 list ./reader "lock-$way"
  says 'exited with 0'
done

check "a jump that no read explains" 3 list sh -c "$loop <> list" write
says 'Lines in doubt (3 of 6)'  # The write after the last line adds one.
never_says 'Likely thief'

check "a process that can't be inspected" 3 list sh -c "$loop < list" private
says 'Lines in doubt (4 of 5)'
says '24  uncertain'
says 'to take any: reader'
never_says 'Likely thief'

# Each of these saves what it got, so its share in the report can be checked to the byte.
seq 5000 > long
for name in one two three; do cp "$(command -v dd)" "$name"; done
check "readers that race" 1 long sh -c '
  exec 3< long
  for name in one two three; do "./$name" bs=7 status=none of="$0/got-$name" <&3 & done
  for _ in $(seq 200); do read -r line <&3; done
  wait
  read -r line <&3' "$TMPDIR"
never_says uncertain
for name in one two three; do
  size=$(wc -c < "$TMPDIR/got-$name")
  [ "$size" = 0 ] || says " $size  $name"
done

check "separate readers that race" 0 long sh -c '
  for name in one two three; do "./$name" bs=70 status=none of=/dev/null < long & done
  while read -r line; do :; done < long
  wait'
for name in one two three sh; do says "$name: 23,893 bytes in 1 opening"; done

cp reader asker
check "a holder that only asks for the position, while another moves it" 3 long sh -c '
  exec 3< long
  read -r line <&3
  ./asker tell <&3 &
  ./reader nibble <&3
  wait
  read -r line <&3'
never_says 'Likely thief'
grep -q 'to take any: .*asker' "$out" || fail "expected asker to have only held the list"

cp reader backer
check "a holder that only moves the position back, while another moves it on" 3 long sh -c '
  exec 3< long
  read -r line <&3
  ./backer back <&3 &
  ./reader nibble <&3
  wait
  read -r line <&3'
never_says 'Likely thief'

# A program's name is its file's, whatever its first word is.
cp reader a-reader-with-a-long-name
check "another first word" 1 list bash -c \
  'while read -r line; do (exec -a other ./a-reader-with-a-long-name readv); done < list'
says 'Likely thief: a-reader-with-a-long-name'
