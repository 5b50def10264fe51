#!/bin/sh
# --never-promote in the built program, $PROGRAM. It runs in an empty folder.
set -eu

. "$(dirname "$0")/three_servers"

begin
expect 0 --never-promote db3 --never-promote db2 --never-promote db3 status <<'END'
db1 accepts writes (era 1, position 100)
db2 follows db1 (era 1, position 100, applied 100)
db3 follows db1 (era 1, position 100, applied 100)
the primary is db1, in era 1
db2 is never to be promoted
db3 is never to be promoted
the last known position is 100
END

expect 2 --never-promote db9 status < /dev/null
grep -q db9 errors

expect_failure "can't switch over to db2: it's never to be promoted" \
  --never-promote db2 --interval 50ms switchover db2
expect 0 --never-promote db1 --never-promote db2 --interval 50ms switchover db3 <<'END'
the primary is db3, in era 2
db1 is shut out
END
expect 3 --never-promote db2 --never-promote db3 status <<'END'
db1 doesn't answer: the driver exited with 1
db2 follows db3 (era 2, position 105, applied 105)
db3 accepts writes (era 2, position 105)
the primary is db3, in era 2
db1 is shut out
db2 is never to be promoted
db3 is never to be promoted
the last known position is 105
END
expect 0 --never-promote db3 switchover db3 <<'END'
the primary is db3, in era 2
db1 is shut out
END

begin
save_state
put db1 up=no
expect 3 --never-promote db2 --never-promote db3 status <<'END'
db1 doesn't answer: the driver exited with 1
db2 has lost contact with db1 (era 1, position 100, applied 100)
db3 has lost contact with db1 (era 1, position 100, applied 100)
the primary is db1, in era 1
db2 is never to be promoted
db3 is never to be promoted
the last known position is 100
waiting: the only fit copies are never to be promoted
END

# The primary crashes as its writes are stopped, so there's a failover, and db2 is ahead.
begin
save_state
put db3 position=40 applied=40
{ cat shut-out; echo 'exit 1'; } > stop-writes
expect 0 --never-promote db2 --max-lag 100 --patience 500ms --interval 50ms switchover db3 <<'END'
the primary is db3, in era 2
db1 is shut out
db2 is set aside: its history has diverged
END

# Of 100 servers, only the last may be promoted.
rm -rf state
cp "$DEMO" driver
create_100_servers 500ms
options="$options $(seq -f '--never-promote db%g' 99)"
start_steward
wait_for test -e state/state.json
"$PROGRAM" $options status > out
test "$(grep -c 'is never to be promoted$' out)" = 99
./driver crash db1
wait_for all_follow db100
grep -q 'the primary is db100, in era 2' log
