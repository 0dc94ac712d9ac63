#!/bin/sh
# The example in README.md prints what it says there, and the advice mends it.
set -eu
project=$(dirname "$0")/..
. "$project/test/helpers.sh"
cp "$project"/example/* .

check "the example" 1 invoices.txt ./monthly.sh
sed -n '/^    Something ate/,/^    The script exited/s/^\(    \)\{0,1\}//p' "$project/README.md" |
  diff - "$out"
[ ! -e sent ] || fail "the script wrote to the real folder"

check "the example's lost lines" 1 --lost invoices.txt ./monthly.sh
sed -n '/^    $ cat todo.txt/,/^$/s/^    INV/INV/p' "$project/README.md" | prints

sed -i 's|^  ./send.sh.*|& </dev/null|' monthly.sh
check "the mended example" 0 invoices.txt ./monthly.sh
logs 'sent INV-104'

check "the piped example" 1 invoices.txt ./piped.sh
part='/^\(    \)\{0,1\}Lines probably lost .* in the pipe/,/Held the pipe/s/^\(    \)\{0,1\}//p'
sed -n "$part" "$project/README.md" > ../shown
[ -s ../shown ] && sed -n "$part" "$out" | diff - ../shown || fail "README.md shows another report"

sed -i 's|^  ./send.sh.*|& </dev/null|' piped.sh
check "the mended piped example" 0 invoices.txt ./piped.sh
says 'a subshell of piped.sh: 64 bytes in 1 pipe'
