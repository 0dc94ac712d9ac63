#!/bin/sh
# A list that passes from one program to another earns no all-clear, and nobody is named for it.
set -eu
. "$(dirname "$0")/helpers.sh"

# handed_on CODE ROW... expects the report with that table, on a script that exited with CODE.
handed_on() {
  prints <<END
Can't tell: the list was handed from one program to another.

Where the list's 30 bytes went:
$(shift; printf '  %s\n' "$@")

If one of them isn't meant to read the list, add </dev/null to it, and try again.

The script exited with $1.
END
}

read_on="Read on after the script's last read, so maybe on purpose:"
held="Held the list, but weren't seen to take any:"

script monthly.sh 'set -e' 'while read -r line; do grep -q PAID; done < list'
check "a loop that set -e ends" 3 list sh monthly.sh
handed_on 1 ' 6  monthly.sh' '24  grep' "$read_on grep"

script monthly.sh 'while read -r line; do grep -q PAID || break; done < list' 'exit 0'
check "a loop that breaks off" 3 list bash monthly.sh
handed_on 0 ' 6  monthly.sh' '24  grep' "$read_on grep"

script monthly.sh 'sh prepare.sh; sh loop.sh' 'exit 0'
script prepare.sh 'read -r answer'
script loop.sh 'while read -r line; do sleep 0; done'
check "a script that eats a line before the loop" 3 --stdin list sh monthly.sh
handed_on 0 ' 6  prepare.sh' '24  loop.sh' "$held sleep"

script prepare.sh 'cat > /dev/null' 'exit 0'
script loop.sh 'sleep 0 < /dev/null' 'while read -r line; do :; done'
check "a loop that finds nothing left" 3 --stdin list sh monthly.sh
handed_on 0 '30  cat' "$held loop.sh"

script monthly.sh '{ head -n 1; sort; } < list' 'exit 0'
check "two plain commands" 3 list sh monthly.sh
handed_on 0 ' 6  head' '24  sort'

script monthly.sh 'exec < list' 'read -r header' '(while read -r line; do :; done)' \
  'cat > /dev/null' 'exit 0'
check "a script, its subshell, and a command of theirs that finds nothing left" 0 list sh monthly.sh
prints <<END
No thief shared the list's file position.

Where the list's 30 bytes went:
   6  monthly.sh
  24  a subshell of monthly.sh
  $read_on a subshell of monthly.sh
  $held cat

The script exited with 0.
END

script monthly.sh '{ read -r header; sort; } < list' \
  'while read -r line; do cat > /dev/null; done < list' 'exit 0'
check "a thief on another opening" 1 list sh monthly.sh
prints <<END
Something ate the input.

Where the list's 30 bytes went:
   6  monthly.sh
  24  sort
  $read_on sort

Likely thief: cat
  It took 24 bytes from the loop in monthly.sh.
  Command: cat
  Started by: monthly.sh
  Fix: add </dev/null to the command in the loop, or </dev/tty if it asks you something.

Lines probably lost (4 of 5):
  2  INV-2
  3  INV-3
  4  INV-4
  5  INV-5

Where the list's 30 bytes went:
   6  monthly.sh
  24  cat

The script exited with 0.
END

script peek '#!/usr/bin/env perl' 'sysseek STDIN, -sysread(STDIN, $block, 99), 1'
script skip '#!/usr/bin/env perl' 'sysseek STDIN, 6, 1'
script again.sh '#!/usr/bin/env bash' 'read -r line || exit 0' 'exec "$0"'
script send.sh '#!/bin/sh' 'cat' 'exit 0'
script prepare.sh '#!/bin/sh' 'read -r answer'
loop='while read -r line; do :; done'

# gives CODE COMMANDS runs them with the list as their input.
gives() { check "$shell: $2" "$1" list "$shell" -c "{ $2; } < list; exit 0"; }

for shell in sh bash; do
  # Two runs are two programs, and a seek takes bytes as a read does.
  for commands in 'head -n 1; head -n 1' './prepare.sh; ./prepare.sh' 'read -r line; ./skip' \
    'cat; cat' './prepare.sh; ./peek' 'read -r line; exec sort'; do
    gives 3 "$commands"
    says 'handed from one program to another'
  done

  gives 0 "./peek; $loop"
  gives 0 'read -r line; ./peek'
  gives 0 "($loop); ./send.sh"
  check "$shell: a script that replaces itself" 0 --stdin list "$shell" again.sh

  # The limits that README.md gives.
  gives 0 'while line=$(read -r it && echo "$it"); do (read -r answer); done'
  gives 1 "./again.sh; read -r line"
  says 'Likely thief: again.sh'
done

check "seeks alone" 3 list sh -c '{ ./skip; ./skip; } < list; exit 0'
says 'nothing was seen reading the list'
never_says 'If one of them'

check "the advice comes where that about a copy would" 3 list sh -c \
  "{ read -r header; sort; } < list; wc -l '$PWD/list'"
[ "$(grep -oE '^(Where|Read|If one|If the loop|Careful)' "$out" | xargs)" = 'Where Read If one Careful' ] ||
  fail "expected other paragraphs"
