#!/bin/sh
# Whole reports on loops that are fed through pipes.
set -eu
. "$(dirname "$0")/helpers.sh"

script monthly.sh 'cat list | while read -r line; do cat > /dev/null; done' 'exit 0'
check "a loop that's fed by cat" 1 list sh monthly.sh
prints <<'END'
Something ate the input.

Likely thief: cat
  It took 24 bytes from the loop in a subshell of monthly.sh.
  Command: cat
  Started by: monthly.sh
  Fix: add </dev/null to the command in the loop, or </dev/tty if it asks you something.

Lines probably lost (4 of 5 in the pipe from cat):
  2  INV-2
  3  INV-3
  4  INV-4
  5  INV-5

Where the 30 bytes in the pipe from cat went:
   6  a subshell of monthly.sh
  24  cat

Read the list separately, sharing with nobody:
  cat: 30 bytes in 1 opening

The script exited with 0.
END

script monthly.sh 'while read -r line; do dd bs=3 count=1 > /dev/null 2>&1; done <<< "$(<list)"' \
  'exit 0'
check "a here-string" 1 list bash monthly.sh
prints <<'END'
Something ate the input.

Likely thief: dd
  It took 12 bytes from the loop in monthly.sh.
  Command: dd 'bs=3' 'count=1'
  Started by: monthly.sh
  Fix: add </dev/null to the command in the loop, or </dev/tty if it asks you something.

Lines probably lost (4 of 5 in the pipe from monthly.sh):
  2  INV-2  (part of it)
  3  INV-3  (part of it)
  4  INV-4  (part of it)
  5  INV-5  (part of it)

Where the 30 bytes in the pipe from monthly.sh went:
  18  monthly.sh
  12  dd

Read the list separately, sharing with nobody:
  monthly.sh: 30 bytes in 1 opening

The script exited with 0.
END

script monthly.sh 'tail -n +2 list | while read -r line; do' '  id=$(echo "$line" | cut -c5-)' \
  '  IFS=- read -r kind number <<< "$line"' '  cat < /dev/null' 'done' 'exit 0'
check "a healthy loop, whose body has pipes of its own" 0 list bash monthly.sh
prints <<'END'
No thief shared the list's file position.

Read the list separately, sharing with nobody:
  tail: 30 bytes in 1 opening

Read a pipe to its end, and lost nothing:
  a subshell of monthly.sh: 24 bytes in 1 pipe

The script exited with 0.
END

script monthly.sh 'set -e' 'cat list | while read -r line; do grep -q PAID; done'
check "a loop that set -e ends" 3 list sh monthly.sh
prints <<'END'
Can't tell: the list was handed from one program to another.

Where the 30 bytes in the pipe from cat went:
   6  a subshell of monthly.sh
  24  grep
  Read on after the script's last read, so maybe on purpose: grep

Read the list separately, sharing with nobody:
  cat: 30 bytes in 1 opening

If one of them isn't meant to read the list, add </dev/null to it, and try again.

The script exited with 1.
END

script monthly.sh "printf 'a\\nb\\n' | while read -r x; do cat > /dev/null; done" \
  'n=$(wc -l < list)' 'sort list > todo' 'while read -r line; do cat > /dev/null; done < todo' \
  'exit 0'
check "a pipe that never had the list, one that isn't a loop's, and a copy" 3 list sh monthly.sh
prints <<'END'
Can't tell: no loop was seen reading the list.

Read the list separately, sharing with nobody:
  wc: 30 bytes in 1 opening
  sort: 30 bytes in 1 opening

If the loop reads a file that the script makes from the list, name that file as the list.
It has to be there first, even if it's empty.

The script exited with 0.
END

script monthly.sh 'cat list | while read -r line; do sleep 0; done' \
  '{ echo ID; sort -r list; } | while read -r line; do cat /dev/stdin > /dev/null; done' 'exit 0'
check "a pipe with a header, which is opened again, after a healthy one" 1 list sh monthly.sh
prints <<'END'
Something ate the input.

Likely thief: cat
  It took 30 bytes from the loop in a subshell of monthly.sh.
  Command: cat /dev/stdin
  Started by: monthly.sh
  Fix: add </dev/null to the command in the loop, or </dev/tty if it asks you something.

Lines probably lost (5 of 6 in the pipe from sort):
  2  INV-5
  3  INV-4
  4  INV-3
  5  INV-2
  6  INV-1

Where the 33 bytes in the pipe from sort went:
   3  a subshell of monthly.sh
  30  cat

Read the list separately, sharing with nobody:
  cat: 30 bytes in 1 opening
  sort: 30 bytes in 1 opening

The script exited with 0.
END

script monthly.sh 'all=$(cat list)' \
  'echo "$all" | while read -r line; do head -n 1 > /dev/null; done' 'exit 0'
check "a list that was kept in a variable" 1 list sh monthly.sh
prints <<'END'
Something ate the input.

Likely thief: head
  It took 24 bytes from the loop in a subshell of monthly.sh.
  Command: head -n 1
  Started by: monthly.sh
  Fix: add </dev/null to the command in the loop, or </dev/tty if it asks you something.

Lines probably lost (4 of 5 in the pipe from a subshell of monthly.sh):
  2  INV-2
  3  INV-3
  4  INV-4
  5  INV-5

Where the 30 bytes in the pipe from a subshell of monthly.sh went:
   6  a subshell of monthly.sh
  24  head

Read the list separately, sharing with nobody:
  cat: 30 bytes in 1 opening

The script exited with 0.
END

printf '%s\n' '# March' INV-1 INV-2 '# late' INV-3 INV-4 > list
script monthly.sh "grep -v '^#' list | while read -r line; do sleep 0; cat > /dev/null; done" \
  'exit 0'
check "a filtered list" 1 list sh monthly.sh
prints <<'END'
Something ate the input.

Likely thief: cat
  It took 18 bytes from the loop in a subshell of monthly.sh.
  Command: cat
  Started by: monthly.sh
  Fix: add </dev/null to the command in the loop, or </dev/tty if it asks you something.

Lines probably lost (3 of 4 in the pipe from grep):
  2  INV-2
  3  INV-3
  4  INV-4

Where the 24 bytes in the pipe from grep went:
   6  a subshell of monthly.sh
  18  cat
  Held the pipe, but weren't seen to take any: sleep

Read the list separately, sharing with nobody:
  grep: 39 bytes in 1 opening

The script exited with 0.
END

printf '%s\n' INV-1,Ash INV-2,Birch INV-3,Cedar INV-4,Delta INV-5,Elm > list
script monthly.sh 'while read -r line; do sh confirm.sh; done < <(cut -d, -f1 list | sort -r)' \
  'exit 0'
script confirm.sh 'read -r answer'
check "a process substitution with two stages" 1 list bash monthly.sh
prints <<'END'
Something ate the input.

Likely thief: confirm.sh
  It took 12 bytes from the loop in monthly.sh.
  Command: sh confirm.sh
  Started by: monthly.sh
  Fix: add </dev/null to the command in the loop, or </dev/tty if it asks you something.

Lines probably lost (2 of 5 in the pipe from sort):
  2  INV-4
  4  INV-2

Where the 30 bytes in the pipe from sort went:
  18  monthly.sh
  12  confirm.sh

Read the list separately, sharing with nobody:
  cut: 56 bytes in 1 opening

The script exited with 0.
END
