#!/bin/sh
# Switchovers of 100 servers beside a watching steward, by the built program, $PROGRAM, with real
# processes, locks and signals. It runs in an empty folder.
set -eu

. "$(dirname "$0")/helpers"

# While the file `hang` exists, a shut-out waits.
cat > driver <<'END'
#!/bin/sh
[ "$1" = status ] || echo "$*" >> commands
while [ "$1" = shut-out ] && [ -e hang ]; do sleep 0.1; done
exec "$DEMO" "$@"
END
chmod +x driver

has_request() { ls state | grep -q '^re'; }
has_no_request() { ! has_request; }
is_well() { "$PROGRAM" $options status > out; }
was_run() { grep -qx "$1" commands; }

create_100_servers 1m
"$DEMO" write db1 42
start_steward
command=
trap 'kill -KILL $steward $command 2> /dev/null || true' EXIT
wait_for test -e state/state.json

# A request is forgotten if its command is killed first.
kill -STOP $steward
"$PROGRAM" $options switchover db2 &
command=$!
wait_for has_request
kill -KILL $command
wait $command || true
kill -CONT $steward
wait_for has_no_request
test ! -e commands

# The steward does the work, and takes the old primary back after its maintenance.
"$PROGRAM" $options switchover db100 > out
printf 'the primary is db100, in era 2\ndb1 is shut out\n' | diff - out
"$DEMO" write db100 1
touch servers/db1/up
wait_for is_well

# If the steward is killed halfway, the command finishes the work, and keeps others out meanwhile.
touch hang
"$PROGRAM" $options switchover db1 > result 2> own_log &
command=$!
wait_for was_run 'shut-out db100'
kill -KILL $steward
wait_for grep -q 'shutting out db100' own_log
"$PROGRAM" $options adopt db1 2>&1 | grep -q 'another steward is using state'
rm hang
wait $command
printf 'the primary is db1, in era 3\ndb100 is shut out\n' | diff - result
test "$(cat servers/db1/position)" = 43
all_follow db1
has_no_request
