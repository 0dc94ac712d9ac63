#!/bin/sh
# A variable that names the folder leads to the copy, and the rest of the environment is left alone.
set -eu
. "$(dirname "$0")/helpers.sh"

cp list ../before
list_is_kept() { cmp -s list ../before || fail "the real list was changed"; }

script monthly.sh 'cd "$SHOP_DIR"' 'while read -r line; do :; done < list' 'echo done > list'
(
  export SHOP_DIR="$PWD"
  check "a script that goes to \$SHOP_DIR" 0 list sh monthly.sh
  list_is_kept
  never_says Careful
)

script monthly.sh 'while read -r line; do :; done < list' 'echo done > ~/list'
(
  export HOME="$PWD"
  check "a folder that's my home" 0 list sh monthly.sh
  list_is_kept
)

# However a variable spells the folder, and whatever the folder is called, it leads to the copy.
for name in shop 'my shop' shop:2027 a=b "$(printf 'caf\351')"; do
  folder=${PWD%/*}/shops/$name
  mkdir -p "$folder/due"
  cp list "$folder"
  ln -sfn "$folder" ../shops/alias
  for spelling in "$folder" "$folder/" "/$folder/." "$folder/due/.." "${folder%/*}/alias"; do
    (
      cd "$folder"
      export SHOP_DIR="$spelling" LIST="$spelling/list"
      check "$spelling" 3 list sh -ec 'echo done > "$LIST"; cd "$SHOP_DIR"; rm list; rmdir due'
      says 'exited with 0'
      cmp -s list ../../before && [ -d due ] || fail "the real folder was changed"
    )
  done
done

cc -o ../with_environment "$(dirname "$0")/with_environment.c"
ln -s "$PWD" ../alias
latin=$(printf 'caf\351')

# environment FOLDER ALIAS prints odd entries, and a variable for each pair of odd parts.
environment() {
  printf '%s\0' "PWD=$1" "TMPDIR=$TMPDIR" PATH=/usr/bin:/bin EMPTY= "$latin=$1" "a/b=$1" "=$1" \
    "TWICE=$1/a" "TWICE=$1/b" "$PWD" "$PWD=$PWD.old" "LINES=one
$PWD"
  set -- "$1" "$1/" "$2/list" "$1/new/$latin" "--out=$1/list" "-o$2" '' list "$latin" a=b /usr//bin/. \
    "${PWD}2" "${PWD%/*}" "old$PWD" "/$latin" "$(printf '\364\217\273\251')"
  number=0
  for first; do
    printf 'ALONE_%s=%s\0' "$number" "$first"
    for second; do printf 'PAIR_%s=%s:%s\0' "$((number += 1))" "$first" "$second"; done
  done
}

environment "$PWD" "${PWD%/*}/alias" > ../given
unprivileged="$unprivileged ../with_environment ../given"
check "the whole environment" 3 list cp /proc/self/environ "${PWD%/*}/seen"
copy=$(head -z -n 1 ../seen | tr -d '\0' | cut -d = -f 2-)
[ "${copy#"$TMPDIR"/}" != "$copy" ] || fail "expected PWD to name the copy"
environment "$copy" "$copy" | cmp - ../seen || fail "expected another environment"
