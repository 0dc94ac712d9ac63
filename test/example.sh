#!/bin/sh
# The example in README.md prints what it says there, and the advice mends it.
set -eu
project=$(dirname "$0")/..
. "$project/test/helpers.sh"
cp "$project"/example/* .

check "the example" 1 invoices.txt ./monthly.sh
sed -n '/^    Something ate/,/^    The script exited/s/^\(    \)\{0,1\}//p' "$project/README.md" |
  diff - "$out"
[ ! -e sent ] || fail "the script wrote to the real folder"

sed -i 's|^  ./send.sh.*|& </dev/null|' monthly.sh
check "the mended example" 0 invoices.txt ./monthly.sh
logs 'sent INV-104'
