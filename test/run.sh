#!/bin/sh
# Tests the built program, $PROGRAM, with real files and processes. It runs in an empty folder.
set -eu

# wait_for TEST...: waits up to twenty seconds for the test to pass.
wait_for() {
  for _ in $(seq 200); do
    if "$@"; then return; fi
    sleep 0.1
  done
  echo "still not true: $*"
  cat messages out/app.log
  exit 1
}

# shows TEXT: the copy is exactly this, with # for each stand-in.
shows() {
  printf "$1" > expected
  test -e out/app.log && sed 's/\[masked:[0-9a-f]\{16\}\]/#/g' out/app.log | cmp -s - expected
}

mkdir logs
printf 'field account\nsecret hunter2\n' > masks
"$PROGRAM" --list masks --logs logs --copies out --state state 2> messages &
logmask=$!
trap 'kill $logmask 2> /dev/null || true' EXIT

exec 3>> logs/app.log
printf 'account=42 hun' >&3
wait_for shows 'account=# '
printf 'ter2 ok\n' >&3
wait_for shows 'account=# # ok\n'

test "$(stat -c %a state state/key state/logs | xargs)" = '700 600 700'
