#!/bin/sh
# Real loops with real thieves, in both of the common shells.
set -eu
. "$(dirname "$0")/helpers.sh"

# loop CODE BODY runs a loop with that body. Each line that the loop sees goes to standard error.
loop() {
  check "$shell: $2" "$1" list "$shell" -c "while read -r line; do echo \"saw \$line\"; $2
    done < list"
}

# The script itself is the witness: each line was seen by the loop or is reported lost, never both.
blames() {
  [ "$(sed -n 's/^Likely thief: //p' "$out")" = "$1" ] || fail "expected only $1 to be named"
  { sed -n 's/^saw //p' "$err"; sed -n 's/^  [0-9]  \(INV-.\)$/\1/p' "$out"; } | sort |
    cmp -s - list || fail "the lines that were seen and lost don't make up the list"
}

printf '#!/bin/sh\nread -r answer\n' > confirm.sh
printf '#!/bin/sh\nsleep 0\ncat > /dev/null\ntrue\n' > send.sh
chmod +x confirm.sh send.sh

for shell in sh bash; do
  loop 1 'cat > /dev/null'; blames cat
  says 'Lines probably lost (4 of 5)'
  loop 1 'cat > saved'; blames cat
  loop 1 'head -n 1 > /dev/null'; blames head
  says 'Lines probably lost (2 of 5)'
  loop 1 'tail -n 1 > /dev/null'; blames tail
  loop 1 'wc -l > /dev/null'; blames wc
  loop 1 'grep -q INV; true'; blames grep
  loop 1 './confirm.sh'; blames confirm.sh
  loop 1 '(read -r answer)'; blames "a subshell of $shell"
  loop 1 './send.sh'; blames cat
  says "Started by: $shell > send.sh"
  says 'to take any: send.sh, sleep'

  # These hold the list while they read something else, or the same file by another opening.
  loop 0 'sleep 0; cat /etc/passwd > /dev/null'; blames ''
  loop 0 'grep -c INV list; sort < list; cat /dev/stdin'; blames ''
  says 'grep: 150 bytes in 5 openings'
  loop 1 'grep -c INV list; ./confirm.sh'; blames confirm.sh
  loop 0 'cat < /dev/null'; blames ''

  loop 1 'dd bs=2 count=1 status=none of=/dev/null'
  says '2  INV-2  (part of it)'
  loop 1 'cat > /dev/null; : > list'; blames cat
done

# However a script gets its lines, what a command takes from under it is lost. BODY is that command.
for shape in \
  'while read -r line; do echo "saw $line"; BODY; done | sort' \
  'while line=$(read -r it && echo "$it"); do echo "saw $line"; BODY; done' \
  'while (read -r line && echo "saw $line"); do (BODY; true); done' \
  'BODY; while read -r line; do echo "saw $line"; done | sort' \
  'read -r line || exit 0; echo "saw $line"; BODY; exec "$0"'; do
  for shell in sh bash; do
    for body in cat 'head -n 1' ./confirm.sh true; do
      script filter.sh "#!/bin/$shell" "$(echo "$shape" | sed "s|BODY|$body > /dev/null|")"
      thief=$(basename "${body%% *}") code=1
      [ "$body" != true ] || thief='' code=0
      check "$shell: $shape, with $body" "$code" --stdin list ./filter.sh
      blames "$thief"
    done
  done
done

check "a loop in a subshell" 1 list sh -c \
  'exec < list; while read -r line; do echo "saw $line"; cat > /dev/null; done | sort'
blames cat

check "a loop that gets each line from a subshell" 1 list bash -c '
  next() { read -r line && echo "$line"; }
  while line=$(next); do echo "saw $line"; cat > /dev/null; done < list'
blames cat

printf 'while read -r line; do echo "saw $line"; head -n 1; done\n' > filter.sh
check "the list on standard input" 1 --stdin list timeout 60 bash filter.sh
blames head
says 'from the loop in filter.sh'
check "no --stdin" 3 list bash filter.sh
says 'try again with --stdin'

check "another descriptor" 1 list sh -c \
  'while read -r line <&3; do echo "saw $line"; perl -e "open F, q(<&=3); @x = <F>"; done 3< list'
blames perl
says 'it read descriptor 3'

check "a command that reads a copy of its standard input, as ssh does" 1 list sh -c \
  'while read -r line; do perl -e "open F, q(<&STDIN); @x = <F>"; done < list'
says 'add </dev/null'

for change in 'sort -r list > new; mv new list; name=list' 'mv list busy; name=busy'; do
  check "$change" 1 list sh -c "$change"'; while read -r line; do cat; done < $name'
  says '3  INV-3'
done

check "input that's handed on" 3 list sh -c '{ read -r header; sort; } < list'
says 'handed from one program to another'
says '24  sort'
says 'maybe on purpose: sort'

check "a rewind" 3 list sh -c '{ read -r a; perl -e "sysseek STDIN, 0, 0"; read -r b; } < list'
says 'uncertain: the position was moved back'
never_says 'Likely thief'

check "a rewind over a script's line" 3 list sh -c \
  '{ read -r a; ./confirm.sh; read -r b; perl -e "sysseek STDIN, 0, 0"; } < list'
says 'to take any: perl'
never_says confirm.sh

check "a pipe" 1 list sh -c 'cat list | while read -r line; do cat; done'
says 'Likely thief: cat'

check "the real list" 1 list sh -c "while read -r line; do cat; done < '$PWD/list'"
says 'the script read the real list'

: > empty
check "an empty list" 0 empty sh -c 'while read -r line; do cat; done < empty'
check "another list" 3 empty sh -c 'while read -r line; do cat; done < list'
says 'nothing was seen reading the list'

check "a missing list" 2 missing true
logs 'no such file'
check "a list elsewhere" 2 /etc/passwd true
logs 'has to be in this folder'
