#!/bin/sh
# Long lists, and long loops.
set -eu
. "$(dirname "$0")/helpers.sh"

seq 1000000 > million
check "a million lines" 1 million sh -c 'while read -r line; do cat > /dev/null; done < million'
says 'Lines probably lost (999999 of 1000000)'
says '1000000  1000000'

seq 2000 > long
check "a thousand thieves" 1 long bash -c 'while read -r line; do head -n 1; done < long'
says 'Lines probably lost (1000 of 2000)'

ulimit -n 100
seq 300 > short
check "more openings than descriptors" 0 short bash -c \
  'while read -r line; do head -n 1 short; done < short'
says 'in 300 openings'
