#!/bin/sh
# The script has to behave under the built program as it does alone.
set -eu
. "$(dirname "$0")/helpers.sh"

check "an exit code" 3 list sh -c 'echo hello; exit 7'
says 'exited with 7'
never_says hello
logs hello

check "a signal" 3 list sh -c 'kill -TERM $$'
says 'killed by signal 15'

check "a trap" 3 list sh -c 'trap "exit 9" USR1; kill -USR1 $$'
says 'exited with 9'

check "a closed pipe" 3 list bash -c 'yes | true; exit ${PIPESTATUS[0]}'
says 'exited with 141'

check "job control" 3 list sh -c '(sleep 0.3; touch woken; kill -CONT $$) & kill -STOP $$; rm woken'
says 'exited with 0'

check "a job that outlives the script" 3 list sh -c '(sleep 0.2; echo late) &'
logs late

check "a script that isn't there" 2 list ./missing.sh
logs "can't run ./missing.sh: No such file or directory"

check "no script" 2 list
logs 'name the script'

check "help" 0 --help
says usage
