#!/bin/sh
# With --lost, standard output has the lost lines and nothing else.
set -eu
. "$(dirname "$0")/helpers.sh"

script ask.sh 'read -r answer' 'exit 0'
robbed='while read -r line; do cat > /dev/null; done'
asked='while read -r line; do sh ask.sh; done'

# resends CASE CODE LINES ARGUMENT... expects LINES, which is a format for printf. Standard error
# has to be all that a run without --lost prints, and the exit code has to be the same.
resends() {
  name=$1 exit_code=$2 lines=$3
  shift 3
  check "$name, without --lost" "$exit_code" "$@"
  cat "$err" "$out" > ../usual
  check "$name" "$exit_code" --lost "$@"
  cmp -s ../usual "$err" || fail "expected the script's output, and then the usual report"
  printf "$lines" | cmp -s - "$out" || fail "expected other lines"
}

printf 'INV-1\tAda\t10\r\nINV-2\tCafé Birch\t20\r\n  INV-3\t\t30 \r\n' > tabs
resends "tabs, accents and CR LF" 1 'INV-2\tCafé Birch\t20\r\n  INV-3\t\t30 \r\n' \
  tabs sh -c 'while read -r line; do echo sending; cat > /dev/null; done < tabs'
logs sending
logs Likely

odd='Caf\351\n\0\033[2J\377\n\357\273\277\342\200\256\302\205\n\r\r\n\r'
printf "first\n$odd" > odd
resends "bytes that aren't text" 1 "$odd\n" odd sh -c "$robbed < odd"
resends "bytes that aren't text, from a pipe" 1 "$odd\n" odd sh -c "cat odd | $robbed"

printf 'INV-1\nINV-2\nINV-3\nINV-4' > unended
resends "parts of lines" 1 'INV-2\nINV-4\n' unended sh -c 'while read -r line; do
  case $line in INV-1|INV-3) dd bs=3 count=1 status=none > /dev/null;; esac; done < unended'

printf 'INV-1\n\nINV-2\n' > blank
resends "a blank line, with the other options" 1 '\nINV-2\n' \
  --stdin --timeout 8s blank bash -c "$robbed"

printf 'number,customer\nINV-1,Ada\nINV-2,Birch\nINV-3,Corner\nINV-4,Delta\n' > csv
resends "a pipe that changes the lines" 1 'INV-2\nINV-4\n' \
  csv sh -c "tail -n +2 csv | cut -d, -f1 | $asked"

resends "two loops" 1 'INV-2\nINV-4\nINV-3\nINV-5\n' list sh -c "$asked < list; $robbed < list"
resends "a pipe, which the report puts after the list" 1 'INV-2\nINV-4\nINV-3\nINV-1\n' \
  list sh -c "sort -r list | $robbed; $asked < list"
resends "a line that one loop lost twice" 1 'INV-2\nINV-3\nINV-4\nINV-5\nINV-1\n' \
  list sh -c "cat list list | $robbed"

resends "no thief" 0 '' list sh -c 'while read -r line; do echo "$line"; cat < /dev/null; done < list'
logs exited
resends "a list that was handed on" 3 '' \
  list sh -c 'while read -r line; do cat > /dev/null; break; done < list'
logs handed
resends "a script that isn't there" 2 '' list ./missing.sh

cc -w -pthread -o reader "$(dirname "$0")/reader.c"
private='while read -r line; do ./reader private; done < list'
resends "lines in doubt" 3 '' list sh -c "$private"
logs 'Lines in doubt (4 of 5)'
resends "lines in doubt, and a thief" 1 'INV-2\nINV-4\n' list sh -c "$private; $asked < list"

resends "a timeout" 1 'INV-2\nINV-4\n' --timeout 2s list sh -c "$asked < list; exec sleep 60"
logs 'cut short'

check "a signal" 143 --lost list sh -c "$asked < list; kill -TERM \$PPID; exec sleep 60"
logs 'Likely thief: ask.sh'
printf 'INV-2\nINV-4\n' | prints

check "the script's own --lost" 3 list sh -c 'echo "got $1"' sh --lost
logs 'got --lost'
says 'exited with 0'

case="a full disk" code=0
"$PROGRAM" --lost list sh -c "$asked < list" > /dev/full 2> "$err" || code=$?
[ "$code" = 1 ] || fail "expected exit code 1, but got $code"
logs 'not all of the lost lines were written'

# The script writes to standard error until its reader has gone.
case="nobody reads the report"
{ "$PROGRAM" --lost list sh -c "$asked < list; yes" 2>&1 > "$out" || echo $? > ../code; } | true
[ "$(cat ../code)" = 1 ] || fail "expected exit code 1"
printf 'INV-2\nINV-4\n' | prints

check "help" 0 --help
says '--lost'
