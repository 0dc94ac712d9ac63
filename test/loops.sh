#!/bin/sh
# An all-clear needs a loop to have been seen.
set -eu
. "$(dirname "$0")/helpers.sh"

# cannot_tell READER expects the report on a run in which only that command read the list.
cannot_tell() {
  prints <<END
Can't tell: no loop was seen reading the list.

Read the list separately, sharing with nobody:
  $1: 30 bytes in 1 opening

If the loop reads a file that the script makes from the list, name that file as the list.
It has to be there first, even if it's empty.

The script exited with 0.
END
}

script monthly.sh 'mkfifo named' 'cat list > named &' \
  'while read -r line; do cat > /dev/null; done < named' 'exit 0'
check "a loop that's fed by a named pipe" 3 list sh monthly.sh
cannot_tell cat

script monthly.sh 'sort list > todo' 'while read -r line; do cat > /dev/null; done < todo' 'exit 0'
check "a loop over a copy" 3 list bash monthly.sh
cannot_tell sort

script monthly.sh '#!/usr/bin/env bash' 'while read -r line; do cat < /dev/null; done < list' 'exit 0'
check "a healthy loop in a script that was started by another" 0 list sh -c 'chmod +x *.sh; ./monthly.sh'
prints <<'END'
No thief shared the list's file position.

Read the list separately, sharing with nobody:
  monthly.sh: 30 bytes in 1 opening

The script exited with 0.
END

check "plain commands that share the list" 3 list sh -c '{ head -n 1; sort; } < list; true'
says 'handed from one program to another'
says '24  sort'
never_says 'name that file as the list'

check "plain commands that share it, where one only holds it" 3 list sh -c \
  '{ head -n 1; sleep 0; } < list; true'
says 'no loop was seen'
says 'to take any: sleep'
says 'name that file as the list'

check "a shell that turns into a plain command" 3 list bash -c 'exec cat list'
cannot_tell cat

# This loop starts nothing, so it only counts as the script that was given.
for first_line in '#!/bin/sh' '#!/usr/bin/env bash' '# no interpreter'; do
  script quiet.sh "$first_line" 'while read -r line; do :; done < list'
  check "$first_line" 0 list ./quiet.sh
  check "$first_line, started by another" 3 list bash -c './quiet.sh; true'
  cannot_tell quiet.sh
done

check "a loop in a subshell" 0 list sh -c '(while read -r line; do :; done < list); true'
check "a program that starts commands" 0 list sh -c 'xargs -n 1 true < list; true'
check "a loop in another language" 0 list perl -ne 1 list

# A plain command isn't a script, even if it's given as one. A script may still have its name.
check "cat as the script" 3 list cat list
cannot_tell cat
check "sort as the script" 3 --stdin list sort
cannot_tell sort

# Nor is it a loop if it starts a helper, as sort does to compress what it can't hold.
seq 5000 > long
check "a plain command with a helper" 3 long sh -c '
  sort -S 16k --compress-program=gzip long > todo
  while read -r line; do cat > /dev/null; done < todo'
says 'no loop was seen'

unseen='cat list > todo; while read -r line; do cat > /dev/null; done < todo'
check "a backup before the loop" 3 list sh -c "tar czf backup.tgz list; $unseen"
says 'no loop was seen'

# These only store the list, with a helper. Each is tried if it's installed.
for command in 'tar -I cat -cf backup list' 'split --filter=cat list' \
  'zip -T -TT true backup.zip list' 'install -s --strip-program=true list saved' \
  "git init -q; echo 'list filter=f' > .gitattributes; git -c filter.f.clean=cat add list"; do
  command -v "${command%% *}" > /dev/null || continue
  check "$command" 3 list sh -c "$command; $unseen"
  says 'no loop was seen'
done

# These send the list, with a helper. A shell stands in for each, since they need a server.
sends_then() {
  script monthly.sh 'for name in mail mailx rsync scp ssh; do' '  cp /bin/sh $name' \
    "  ./\$name -c 'read -r first < list; sleep 0; true'" 'done' "$1" 'exit 0'
}

sends_then 'cat list | while read -r line; do cat > /dev/null; done'
check "commands that send the list, and a thief on a pipe" 1 list sh monthly.sh
prints <<'END'
Something ate the input.

Likely thief: cat
  It took 24 bytes from the loop in a subshell of monthly.sh.
  Command: cat
  Started by: monthly.sh
  Fix: add </dev/null to the command in the loop, or </dev/tty if it asks you something.

Lines probably lost (4 of 5 in the pipe from cat):
  2  INV-2
  3  INV-3
  4  INV-4
  5  INV-5

Where the 30 bytes in the pipe from cat went:
   6  a subshell of monthly.sh
  24  cat

Read the list separately, sharing with nobody:
  mail: 6 bytes in 1 opening
  mailx: 6 bytes in 1 opening
  rsync: 6 bytes in 1 opening
  scp: 6 bytes in 1 opening
  ssh: 6 bytes in 1 opening
  cat: 30 bytes in 1 opening

The script exited with 0.
END

sends_then 'sed "" list > todo; while read -r line; do cat > /dev/null; done < todo'
check "commands that send the list" 3 list sh monthly.sh
prints <<'END'
Can't tell: no loop was seen reading the list.

Read the list separately, sharing with nobody:
  mail: 6 bytes in 1 opening
  mailx: 6 bytes in 1 opening
  rsync: 6 bytes in 1 opening
  scp: 6 bytes in 1 opening
  ssh: 6 bytes in 1 opening
  sed: 30 bytes in 1 opening

If the loop reads a file that the script makes from the list, name that file as the list.
It has to be there first, even if it's empty.

The script exited with 0.
END

cp quiet.sh sort
check "a script called sort" 0 list ./sort
