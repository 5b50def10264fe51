#!/bin/sh
# What the built program, $PROGRAM, says when records seem to have been lost. It runs in an empty
# folder.
set -eu

. "$(dirname "$0")/fixed_answers"

promoting='{"promoting":{"server":"db2","era":2}}'

# db3 is from another cluster.
begin position=5000
writer db1 100
copy db2 100 100 false
copy db3 5000 5000 false
expect 3 status <<'END'
db1 accepts writes (era 1, position 100)
db2 has lost contact with db1 (era 1, position 100, applied 100)
db3 has lost contact with db1 (era 1, position 5000, applied 5000)
the primary is db1, in era 1
db1 is set aside: its history has diverged
the last known position is 5000
waiting: the primary is set aside, so a person has to adopt a server
END

# db1 was restored and has gone silent, and db3 has gained records unseen.
begin set_aside='"db1":"diverged"'
copy db2 100 100 false
copy db3 120 120 false
expect 3 status <<'END'
db1 doesn't answer: the driver exited with 1
db2 has lost contact with db1 (era 1, position 100, applied 100)
db3 has lost contact with db1 (era 1, position 120, applied 120)
the primary is db1, in era 1
db1 is set aside: its history has diverged
the last known position is 120
waiting: the primary is set aside, so a person has to adopt a server
END

# That line takes the place of the one about a copy in contact.
begin
writer db1 60
copy db2 100 100 true
copy db3 100 100 false
expect 3 status <<'END'
db1 accepts writes (era 1, position 60)
db2 follows db1 (era 1, position 100, applied 100)
db3 has lost contact with db1 (era 1, position 100, applied 100)
the primary is db1, in era 1
db1 is set aside: its history has diverged
db2 is set aside: its records may not be the primary's
the last known position is 100
waiting: the primary is set aside, so a person has to adopt a server
END

# Once the shut-out is confirmed, the failover goes on.
begin phase="$promoting" set_aside='"db1":"diverged"' shut_out='"db1"'
copy db2 100 90 false
copy db3 100 100 false
expect 3 status <<'END'
db1 doesn't answer: the driver exited with 1
db2 has lost contact with db1 (era 1, position 100, applied 90)
db3 has lost contact with db1 (era 1, position 100, applied 100)
failing over from db1 to db2
db1 is shut out
db1 is set aside: its history has diverged
the last known position is 100
waiting: the successor is still applying its records
END

# The successor began its era after 40 of the 100 records, and has written 90 more.
begin phase="$promoting" shut_out='"db1"'
writer db2 130 40
copy db3 100 100 false
expect 3 --max-lag 59 status <<'END'
db1 doesn't answer: the driver exited with 1
db2 accepts writes (era 2, position 130)
db3 has lost contact with db1 (era 1, position 100, applied 100)
failing over from db1 to db2
db1 is shut out
db2 is set aside: it has accepted writes, and isn't the primary
the last known position is 100
waiting: the successor trails the last known position too far
END

expect 3 --max-lag 60 status <<'END'
db1 doesn't answer: the driver exited with 1
db2 accepts writes (era 2, position 130)
db3 has lost contact with db1 (era 1, position 100, applied 100)
the primary is db2, in era 2
db1 is shut out
db3 is set aside: its history has diverged
the last known position is 130
END

# A person can take it all the same.
begin newest_era=2 phase="$promoting" set_aside='"db2":"second_primary"' shut_out='"db1"'
writer db2 130 40
copy db3 100 100 false
expect 0 adopt db2 <<'END'
the primary is db2, in era 2
db1 is shut out
db3 is set aside: its history has diverged
END
