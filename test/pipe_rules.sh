#!/bin/sh
# Which pipes are followed, who holds them, and what earns an all-clear.
set -eu
. "$(dirname "$0")/helpers.sh"

script confirm.sh '#!/bin/sh' 'read -r answer'
robbed='while read -r line; do cat > /dev/null; done'
healthy='while read -r line; do :; done'

# gives CODE COMMANDS
gives() { check "$shell: $2" "$1" --timeout 60s list "$shell" -c "$2; exit 0"; }

# The script itself is the witness: each line was seen by the loop or is reported lost, never both.
blames() {
  [ "$(sed -n 's/^Likely thief: //p' "$out")" = "$1" ] || fail "expected only $1 to be named"
  { sed -n 's/^saw //p' "$err"; sed -n 's/^  [0-9]  \(INV-.\)$/\1/p' "$out"; } | sort |
    cmp -s - list || fail "the lines that were seen and lost don't make up the list"
}

for shell in sh bash; do
  for shape in 'tac list | sort | while read -r line; do echo "saw $line"; BODY; done | cat' \
    'cat list | while line=$(read -r it && echo "$it"); do echo "saw $line"; BODY; done' \
    'cat list | { BODY; while read -r line; do echo "saw $line"; done; }' \
    'while read -r id; do echo "$id"; done < list | while read -r line; do echo "saw $line"; BODY; done' \
    'while read -r line; do echo "saw $line"; BODY; done <<END\n$(cat list)\nEND\n:'; do
    for body in cat ./confirm.sh true; do
      thief=$(basename "$body") code=1
      [ "$body" != true ] || thief='' code=0
      gives "$code" "$(printf "$shape" | sed "s|BODY|$body > /dev/null|")"
      blames "$thief"
    done
  done

  # A later subshell has the list. An earlier one, a command and a parent don't.
  gives 1 "read -r first < list; printf 'a\nb\n' | $robbed"
  says "in the pipe from a subshell of $shell"
  gives 0 "{ sleep 0.1; printf 'a\nb\n'; } | $robbed & read -r first < list; wait"
  gives 0 "read -r first < list; env printf 'a\nb\n' | $robbed"
  gives 0 "(read -r first < list); printf 'a\nb\n' | $robbed"
  gives 0 "read -r first < list; seq 3 | $healthy"
  never_says pipe

  # What was read before the list came counts too, and the pipe is called after who brought it.
  gives 1 "{ printf 'a\nb\n'; sleep 0.2; sort list; cat list; } | { ./confirm.sh; $healthy; }"
  says 'Lines probably lost (1 of 12 in the pipe from sort):'
  says '1  a'

  # Only what was read counts.
  gives 1 'cat list | { ./confirm.sh; read -r line; }'
  says 'Where the 12 bytes in the pipe from cat went:'
  never_says 'never reached'

  # These don't read a pipe as a loop does.
  for commands in 'n=$(wc -l < list)' 'all=$(cat list)' 'cat list | { read -r first; }' \
    'cat list | dd bs=1 status=none' "cat list | perl -e '@all = <>; system q(./confirm.sh)'"; do
    gives 3 "$commands"
    says 'no loop was seen'
  done

  # The loop's output is the writing end of the second pipe.
  gives 1 "cat list | while read -r line; do echo \$line; sleep 0.1; done |
    { read -r line; ./confirm.sh; $healthy; }"
  never_says 'Held the'

  # Pipes come in the order in which they were first read, between the list's own paragraphs.
  gives 1 "sort list | { read -r line; tac list | $robbed; cat > /dev/null; read -r line; }
    $robbed < list"
  [ "$(grep -oE '^(Where the list|Read the list)|from [a-z]+ went' "$out" | xargs)" = \
    'Where the list from sort went from tac went Read the list' ] || fail "expected another order"

  gives 1 "cat list | while read -r line <&3; do perl -e 'open F, q(<&3); @all = <F>'; done 3<&0 < list"
  says 'it read descriptor 3,'
done

# The script's output is a pipe of ours, which somebody else reads.
case="output to a pipe"
{ "$PROGRAM" list sh -c "cat list; sleep 0.1; cat list; $healthy < list" 2>&1 > "$out"; } | cat > "$err"
says 'No thief'

# A here-string that's too long for a pipe is kept in a file.
seq 30000 > long
check "a long here-string" 3 long bash -c "$robbed <<< \"\$(cat long)\""
says 'name that file as the list'
