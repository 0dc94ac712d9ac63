#!/bin/sh
# However a script is launched, the report on it is the same: it has its own name, and that once.
set -eu
. "$(dirname "$0")/helpers.sh"

# Wrappers of the kind that pyenv and rbenv put in front of an interpreter. One replaces itself
# with perl, and one waits for it.
script bin/perl-shim '#!/usr/bin/env bash' 'sleep 0' 'exec perl "$@"'
script bin/perl-parent '#!/bin/sh' 'perl "$PWD/$1"' 'exit'
PATH=$PWD/bin:$PATH

# The parts that a script can play, in both languages.
sh_reads='read -r answer'
sh_holds='exit 0'
sh_starts='cat > /dev/null; exit 0'
sh_execs='exec cat > /dev/null'
sh_loops='while read -r line; do cat > /dev/null; done < list'
perl_reads='sysread STDIN, $answer, 6'
perl_holds='exit 0'
perl_starts='system "cat"'
perl_execs='exec "cat"'
perl_loops='open STDIN, "list"; system "cat" while sysread STDIN, $line, 6'

# Compares the rows that name programs with the arguments.
names() {
  grep -E 'thief|loop in|Started by|^ +[0-9]+  [^I]|Held|Read' "$out" | sed 's/^ *//' > ../names
  printf '%s\n' "$@" | diff - ../names || fail "expected other names"
}

# play PART runs the script from $shell, with that part as its body.
play() {
  eval "body=\$${language}_$1"
  script "jobs/$name" "$first_line" "$body"
  job="$runner 'jobs/$name' an-argument"
  [ "$1" = loops ] || job="while read -r line; do $job; done < list"
  script monthly.sh "$job" 'exit 0'
  check "$shell, $runner, $first_line, $1" "$2" list "$shell" monthly.sh
}

held="Held the list, but weren't seen to take any:"

# launch LANGUAGE RUNNER FIRST_LINE
launch() {
  language=$1 runner=$2 first_line=$3
  play reads 1
  names "Likely thief: $name" 'It took 12 bytes from the loop in monthly.sh.' \
    'Started by: monthly.sh' '18  monthly.sh' "12  $name"
  play holds 0
  names "No thief shared the list's file position." '30  monthly.sh' "$held $name"
  for part in starts execs; do
    play "$part" 1
    names 'Likely thief: cat' 'It took 24 bytes from the loop in monthly.sh.' \
      "Started by: monthly.sh > $name" '6  monthly.sh' '24  cat' "$held $name"
  done
  play loops 1
  names 'Likely thief: cat' "It took 24 bytes from the loop in $name." \
    "Started by: monthly.sh > $name" "6  $name" '24  cat'
}

for caller in dash:ask 'bash:send the März invoices by mail.sh'; do
  shell=${caller%%:*} name=${caller#*:}
  for line in '#!/bin/sh' '#!/bin/bash -e' '#!/usr/bin/env bash' '#!/usr/bin/env -S A=1 dash -e' \
    '# no interpreter'; do
    launch sh '' "$line"
  done
  for runner in sh dash bash /bin/bash; do launch sh "$runner" '#!/bin/sh'; done
  for line in "#!$(command -v perl)" "#!$PWD/bin/perl-shim" '#!/usr/bin/env perl' \
    '#!/usr/bin/env perl-shim' '#!/usr/bin/env perl-parent' \
    '#!/usr/bin/env -S nice timeout 60 perl -w'; do
    launch perl '' "$line"
  done
done
