#!/bin/sh
# What the report calls scripts and commands.
set -eu
. "$(dirname "$0")/helpers.sh"

script monthly.sh '#!/usr/bin/env bash' 'while read -r line; do ./confirm.sh; done < list' 'exit 0'
script confirm.sh '#!/usr/bin/env bash' 'read -r answer'
check "scripts that go through env" 1 list sh -c 'chmod +x *.sh; ./monthly.sh'
prints <<'END'
Something ate the input.

Likely thief: confirm.sh
  It took 12 bytes from the loop in monthly.sh.
  Command: bash ./confirm.sh
  Started by: sh > monthly.sh
  Fix: add </dev/null to the command in the loop, or </dev/tty if it asks you something.

Lines probably lost (2 of 5):
  2  INV-2
  4  INV-4

Where the list's 30 bytes went:
  18  monthly.sh
  12  confirm.sh

The script exited with 0.
END

script monthly.sh 'while read -r line; do bash jobs/idle.sh; sh jobs/confirm.sh; done < list' 'exit 0'
script jobs/idle.sh 'exit 0'
script jobs/confirm.sh '(read -r answer)' 'exit 0'
check "scripts that are given to a shell" 1 list bash monthly.sh
prints <<'END'
Something ate the input.

Likely thief: a subshell of confirm.sh
  It took 12 bytes from the loop in monthly.sh.
  Command: sh jobs/confirm.sh
  Started by: monthly.sh > confirm.sh
  Fix: add </dev/null to the command in the loop, or </dev/tty if it asks you something.

Lines probably lost (2 of 5):
  2  INV-2
  4  INV-4

Where the list's 30 bytes went:
  18  monthly.sh
  12  a subshell of confirm.sh
  Held the list, but weren't seen to take any: idle.sh, confirm.sh

The script exited with 0.
END

script monthly.sh 'chmod +x *.sh' \
  'while read -r line; do ./send-invoice-by-post.sh; ./send-invoice-by-mail.sh; done < list' 'exit 0'
script send-invoice-by-post.sh '#!/bin/sh' 'exit 0'
script send-invoice-by-mail.sh '#!/bin/sh' 'read -r answer'
check "long names that begin alike" 1 list sh monthly.sh
prints <<'END'
Something ate the input.

Likely thief: send-invoice-by-mail.sh
  It took 12 bytes from the loop in monthly.sh.
  Command: /bin/sh ./send-invoice-by-mail.sh
  Started by: monthly.sh
  Fix: add </dev/null to the command in the loop, or </dev/tty if it asks you something.

Lines probably lost (2 of 5):
  2  INV-2
  4  INV-4

Where the list's 30 bytes went:
  18  monthly.sh
  12  send-invoice-by-mail.sh
  Held the list, but weren't seen to take any: send-invoice-by-post.sh

The script exited with 0.
END

script monthly.sh 'chmod +x *.sh' 'while read -r line; do ./send.sh; done < list' 'exit 0'
script send.sh '#!/usr/bin/env bash' 'cat > /dev/null' 'exit 0'
check "a script that starts the thief" 1 list bash monthly.sh
prints <<'END'
Something ate the input.

Likely thief: cat
  It took 24 bytes from the loop in monthly.sh.
  Command: cat
  Started by: monthly.sh > send.sh
  Fix: add </dev/null to the command in the loop, or </dev/tty if it asks you something.

Lines probably lost (4 of 5):
  2  INV-2
  3  INV-3
  4  INV-4
  5  INV-5

Where the list's 30 bytes went:
   6  monthly.sh
  24  cat
  Held the list, but weren't seen to take any: send.sh

The script exited with 0.
END

check "a loop and a thief with one name" 1 list bash -c \
  "while read -r line; do bash -c 'read -r answer'; done < list
exit 0
"
prints <<'END'
Something ate the input.

Likely thief: bash
  It took 12 bytes from the loop in bash.
  Command: bash -c 'read -r answer'
  Started by: bash
  Fix: add </dev/null to the command in the loop, or </dev/tty if it asks you something.

Lines probably lost (2 of 5):
  2  INV-2
  4  INV-4

Where the list's 30 bytes went:
  18  bash
  12  bash (stolen)

The script exited with 0.
END

# steals COMMAND runs a loop in monthly.sh with that body.
steals() {
  script monthly.sh "while read -r line; do $1; done < list" 'exit 0'
  check "$1" 1 list sh monthly.sh
}

has_row() { grep -qxF -- "$1" "$out" || fail "expected the row '$1'"; }

for command in 'bash -x confirm.sh' 'bash +x confirm.sh' "bash -c '. ./confirm.sh' confirm.sh"; do
  steals "$command"
  has_row 'Likely thief: bash'
done

script confirm.pl 'sysread STDIN, $answer, 6'
steals 'perl confirm.pl'
has_row 'Likely thief: perl'

steals 'timeout 60 ./confirm.sh'
has_row '  Started by: monthly.sh > timeout'

script tools/sh '#!/bin/sh' 'read -r answer'
steals 'tools/sh confirm.sh'
has_row 'Likely thief: sh'

script nested.sh '#!/usr/bin/env bash' '[ $# = 2 ] && exec cat' '"$0" "$@" again' 'exit 0'
steals ./nested.sh
has_row '  Started by: monthly.sh > nested.sh > nested.sh > nested.sh'

script log.sh '#!/usr/bin/env bash' 'cat "$0" - > /dev/null' 'exit 0'
steals ./log.sh
has_row 'Likely thief: cat'

script picky.sh '#!/bin/sh' '[ -n "$BASH_VERSION" ] || exec bash $1 "$0"' 'read -r answer'
steals ./picky.sh
has_row 'Likely thief: picky.sh'
has_row '  Started by: monthly.sh'
steals './picky.sh -x'
has_row 'Likely thief: bash'
never_says Held

# With its input redirected, a script that has no #! line shares nothing with the loop.
for shell in dash bash; do
  script monthly.sh 'while read -r line; do jobs/idle.sh < /dev/null; done < list'
  check "no #! line, in $shell" 0 list "$shell" monthly.sh
  has_row '  monthly.sh: 30 bytes in 1 opening'
done

ln -s /bin/bash ../sh  # outside the folder, where it stays a link
script monthly.sh 'while read -r line; do jobs/confirm.sh; done < list'
check "no #! line, where sh is bash" 1 list "$(dirname "$PWD")/sh" monthly.sh
has_row 'Likely thief: a subshell of confirm.sh'

script log.sh '#!/usr/bin/env bash' 'exec cat "$0" - > /dev/null'
steals ./log.sh
has_row 'Likely thief: cat'
says 'to take any: log.sh'
