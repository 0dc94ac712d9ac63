#!/bin/sh
# The advice names the descriptor by which the loop's command got the list, wherever the thief has
# moved it since. Taking that one away from the command mends the loop.
set -eu
. "$(dirname "$0")/helpers.sh"

# Each of these gets the list as descriptor $1, and swallows it.
script direct '#!/usr/bin/env perl' 'open F, "<&=$ARGV[0]"; @lines = <F>'
script copies '#!/usr/bin/env perl' 'open F, "<&$ARGV[0]"; @lines = <F>'
script moves '#!/usr/bin/env bash' 'exec 7<&"$1"-' 'read -r -u 7 answer'
script hands-on '#!/bin/sh' './direct 8 8<&"$1"' 'exit 0'
script redirects '#!/bin/sh' 'cat <&"$1" > /dev/null' 'exit 0'

for shell in sh bash; do
  for thief in direct copies moves hands-on redirects; do
    for descriptor in 0 3; do
      advice='add </dev/null'
      [ "$descriptor" = 0 ] || advice="it read descriptor $descriptor,"
      for shape in 'while read -r line <&N; do BODY; done N< list' \
        'exec N< list; BODY; while read -r line <&N; do :; done'; do
        loop=$(echo "$shape" | sed "s/N/$descriptor/g")
        command="./$thief $descriptor"
        check "$shell: $loop, with $thief" 1 list "$shell" -c "$(echo "$loop" | sed "s|BODY|$command|")"
        says "$advice"
        check "$case, mended" 0 list "$shell" -c \
          "$(echo "$loop" | sed "s|BODY|$command $descriptor< /dev/null|")"
      done
    done
  done
done

# Here </dev/null wouldn't help, though the command has the list as its standard input too.
check "the list on two descriptors" 1 list sh -c \
  'exec 3< list; while read -r line; do ./direct 3; done <&3'
says 'it read descriptor 3,'
