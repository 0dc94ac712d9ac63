#!/bin/sh
# A variable that names the folder leads to the copy.
set -eu
. "$(dirname "$0")/helpers.sh"

cp list ../before
list_is_kept() { cmp -s list ../before || fail "the real list was changed"; }

script monthly.sh 'cd "$SHOP_DIR"' 'while read -r line; do :; done < list' 'echo done > list'
(
  export SHOP_DIR="$PWD"
  check "a script that goes to \$SHOP_DIR" 0 list sh monthly.sh
  list_is_kept
  never_says Careful
)

script monthly.sh 'while read -r line; do :; done < list' 'echo done > ~/list'
(
  export HOME="$PWD"
  check "a folder that's my home" 0 list sh monthly.sh
  list_is_kept
)
