#!/bin/sh
# Switchovers by the built program, $PROGRAM. It runs in an empty folder.
set -eu

. "$(dirname "$0")/three_servers"

# expect_refusal REASON
expect_refusal() {
  cp state/state.json before
  expect_failure "can't switch over to db3: $1" switchover db3
  cmp before state/state.json
}

# db3 is within --max-lag, and still has to get every record.
begin
put db3 position=75 applied=75
expect 0 --max-lag 50 --interval 50ms switchover db3 <<'END'
the primary is db3, in era 2
db1 is shut out
END
expect 3 status <<'END'
db1 doesn't answer: the driver exited with 1
db2 follows db3 (era 2, position 105, applied 105)
db3 accepts writes (era 2, position 105)
the primary is db3, in era 2
db1 is shut out
the last known position is 105
END

# db2 never applies the last records.
begin
save_state
put db2 applies=no
expect_failure 'the switchover was called off: the patience ran out' \
  --max-lag 50 --interval 50ms --patience 1s switchover db2
expect 0 status <<'END'
db1 accepts writes (era 1, position 105)
db2 follows db1 (era 1, position 105, applied 100)
db3 follows db1 (era 1, position 105, applied 105)
the primary is db1, in era 1
the last known position is 105
END

begin
save_state phase='{"promoting":{"server":"db2","era":2}}' shut_out='"db1"'
put db1 up=no
expect_refusal 'a change of primary is under way'

begin
save_state newest_era=2 set_aside='"db2":"second_primary"'
put db2 "up=no role=primary source= eras='$era2'"
expect_refusal 'another server may be accepting writes'

begin
save_state
put db3 source=db2
expect_refusal "it isn't a sound copy in contact with the primary"

# The driver is from before there were switchovers.
begin
save_state
rm stop-writes resume-writes
expect 1 --interval 50ms --patience 60s switchover db2 < /dev/null
grep -q "the switchover was called off: the primary's writes couldn't be stopped" errors
