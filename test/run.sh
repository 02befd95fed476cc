#!/bin/sh
# Tests the built program, $PROGRAM, with real files and processes. It runs in an empty folder.
set -eu

# wait_for TEST...: waits up to twenty seconds for the test to pass.
wait_for() {
  for _ in $(seq 200); do
    if "$@"; then return; fi
    sleep 0.1
  done
  echo "still not true: $*"
  cat messages out/app.log
  exit 1
}

# shows TEXT: the copy is exactly this, with # for each stand-in.
shows() {
  printf "$1" > expected
  test -e out/app.log && sed 's/\[masked:[0-9a-f]\{16\}\]/#/g' out/app.log | cmp -s - expected
}

# start [LIMIT]: starts the program, which may have that many files open.
start() {
  (
    if [ $# = 1 ]; then ulimit -n "$1"; fi
    exec "$PROGRAM" --list masks --logs logs --copies out --state state 2> messages
  ) &
  logmask=$!
}

stop() {
  kill $logmask
  wait $logmask || true
}

mkdir logs
printf 'field account\nsecret hunter2\n' > masks
start
trap 'kill $logmask 2> /dev/null || true' EXIT

exec 3>> logs/app.log
printf 'account=42 hun' >&3
wait_for shows 'account=# '
printf 'ter2 ok\n' >&3
wait_for shows 'account=# # ok\n'

test "$(stat -c %a state state/key state/logs out/.logmask | xargs)" = '700 600 700 700'

# The application goes on writing to its old file for a while, and a secret spans the two.
mv logs/app.log logs/app.log.1
: > logs/app.log
printf 'open sesame hunt' >&3
exec 3>> logs/app.log
printf 'er2\n' >&3
wait_for shows 'account=# # ok\nopen sesame #\n'
rm logs/app.log.1

# An editor replaces the list with a new file. A reader who has the old copy open loses it too.
exec 4< out/app.log
{ cat masks; echo 'secret sesame'; } > masks.new
mv masks.new masks
wait_for shows 'account=# # ok\nopen # #\n'
test -z "$(cat <&4)"

mv masks masks.away
wait_for grep -q 'output is paused' messages
printf 'paused\n' >&3
wait_for grep -q paused state/logs/app.log/text
cp logs/app.log logs/app.log.1
: > logs/app.log
printf 'truncated\n' >&3
wait_for grep -q truncated state/logs/app.log/text
shows 'account=# # ok\nopen # #\n'
cp masks.away masks
wait_for shows 'account=# # ok\nopen # #\npaused\ntruncated\n'

# A signal doesn't let out what's held back.
printf 'hunter' >&3
wait_for grep -q 'hunter$' state/logs/app.log/text
kill -TERM $logmask
wait $logmask || test $? = 143
shows 'account=# # ok\nopen # #\npaused\ntruncated\n'

# Watching the files that it has left doesn't stall a run that's more rotations behind than it may
# have files open.
mv logs/app.log logs/app.101.log
for number in $(seq 100 -1 1); do printf '%s\n' "-$number" > "logs/app.$number.log"; done
start 64
wait_for shows "account=# # ok\nopen # #\npaused\ntruncated\nhunter$(seq -100 -1)\n"

# Nor does keeping empty logs open, if there are more of them than that.
stop
rm logs/*
for number in $(seq 100); do : > "logs/empty$number.log"; done
start 64
wait_for test -e out/empty100.log
printf 'one\n' >> logs/empty100.log
wait_for grep -q one out/empty100.log

# Nor does rotating many logs at once, so that their old and new files can't all be open.
all_show() {
  printf "$1" > expected
  for number in $(seq 40); do cmp -s expected "out/$number.log" || return 1; done
}

stop
rm -r logs/* out state
for number in $(seq 40); do printf 'one\n' > "logs/$number.log"; done
start 64
wait_for all_show 'one\n'
for number in $(seq 40); do
  mv "logs/$number.log" "logs/$number.log.1"
  printf 'two\n' > "logs/$number.log"
done
wait_for all_show 'one\ntwo\n'
test "$(grep -c 'truncated or removed' messages)" = 0
