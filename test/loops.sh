#!/bin/sh
# An all-clear needs a loop to have been seen.
set -eu
. "$(dirname "$0")/helpers.sh"

# cannot_tell READER expects the report on a run in which only that command read the list.
cannot_tell() {
  prints <<END
Can't tell: no loop was seen reading the list.

Read the list separately, sharing with nobody:
  $1: 30 bytes in 1 opening

A pipe has no file position to track. If the loop is fed as in \`cat list | while …\`,
change it to \`while …; done < list\`, and try again.

The script exited with 0.
END
}

script monthly.sh 'cat list | while read -r line; do cat > /dev/null; done' 'exit 0'
check "a loop that's fed by a pipe" 3 list sh monthly.sh
cannot_tell cat

script monthly.sh 'sort list > todo' 'while read -r line; do cat > /dev/null; done < todo' 'exit 0'
check "a loop over a copy" 3 list bash monthly.sh
cannot_tell sort

script monthly.sh '#!/usr/bin/env bash' 'while read -r line; do cat < /dev/null; done < list' 'exit 0'
check "a healthy loop in a script that was started by another" 0 list sh -c 'chmod +x *.sh; ./monthly.sh'
prints <<'END'
No thief shared the list's file position.

Read the list separately, sharing with nobody:
  monthly.sh: 30 bytes in 1 opening

A pipe has no file position to track. If the loop is fed as in `cat list | while …`,
change it to `while …; done < list`, and try again.

The script exited with 0.
END
