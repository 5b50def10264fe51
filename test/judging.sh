#!/bin/sh
# How the built program, $PROGRAM, judges the servers in `status` and `adopt`. It runs in an empty
# folder.
set -eu

. "$(dirname "$0")/fixed_answers"

# Nothing has been saved, and two servers accept writes.
writer db1 100
writer db2 90
copy db3 100 100 true
expect 3 status <<'END'
db1 accepts writes (era 1, position 100)
db2 accepts writes (era 1, position 90)
db3 follows db1 (era 1, position 100, applied 100)
no primary is known, until exactly one server accepts writes
END

# A silent copy and one that follows another both count toward the number that have to agree.
begin
copy db2 100 100 false
copy db3 100 100 false
copy db4 100 100 true '"db2"'
expect 3 -s db4 -s db5 status <<'END'
db1 doesn't answer: the driver exited with 1
db2 has lost contact with db1 (era 1, position 100, applied 100)
db3 has lost contact with db1 (era 1, position 100, applied 100)
db4 follows db2 (era 1, position 100, applied 100)
db5 doesn't answer: the driver exited with 1
the primary is db1, in era 1
the last known position is 100
waiting: only 2 of the 3 copies needed have lost the primary
END

# db1 has lost records, and feeds db2 through db3.
begin
writer db1 60
copy db2 60 60 true '"db3"'
copy db3 60 60 true
copy db4 100 100 false
expect 3 -s db4 status <<'END'
db1 accepts writes (era 1, position 60)
db2 follows db3 (era 1, position 60, applied 60)
db3 follows db1 (era 1, position 60, applied 60)
db4 has lost contact with db1 (era 1, position 100, applied 100)
the primary is db1, in era 1
db1 is set aside: its history has diverged
db2 is set aside: its records may not be the primary's
db3 is set aside: its records may not be the primary's
the last known position is 100
waiting: the primary is set aside, so a person has to adopt a server
END

# Nobody answers, so all of this comes from the saved state.
step='{"called_off":{"shut_out_failed":["db1","the driver timed out"]}}'
switchover="\"switchover\":{\"server\":\"db3\",\"step\":$step}"
begin primary=db2 eras="$era2" position=150 newest_era=2 set_aside='"db4":"diverged_suspect"' \
  shut_out='"db1"' more="\"retired\":[\"db1\"],\"revived\":[],\"is_primary_short\":true,$switchover"
expect 3 -s db4 status <<'END'
db1 doesn't answer: the driver exited with 1
db2 doesn't answer: the driver exited with 1
db3 doesn't answer: the driver exited with 1
db4 doesn't answer: the driver exited with 1
calling off the switchover from db2 to db3
db1 is shut out
db4 is set aside: its history has diverged
the last known position is 150
waiting: the primary answers without all the known records
END

# A second primary shows a history that has diverged, and is still a suspect once it's rewound.
begin primary=db2 eras="$era2" position=150 newest_era=2 set_aside='"db1":"second_primary"'
copy db1 120 120 false null
writer db2 150 100
copy db3 150 150 true '"db2"' 100
expect 0 adopt db2 <<'END'
the primary is db2, in era 2
db1 is set aside: its history has diverged
END
copy db1 100 100 false null
expect 3 status <<'END'
db1 is a copy that follows nobody (era 1, position 100, applied 100)
db2 accepts writes (era 2, position 150)
db3 follows db2 (era 2, position 150, applied 150)
the primary is db2, in era 2
db1 is set aside: its records may not be the primary's
the last known position is 150
END

# db2 was promoted by hand, and db1 is still running.
begin
writer db1 100
writer db2 100 100
copy db3 100 100 true
expect_failure "can't adopt db2: db1 accepts writes too, so shut it out first" adopt db2

# The state would have db2 shut out again, though it isn't shut out.
begin more='"revived":["db2"]'
writer db1 100
copy db3 100 100 true
expect_failure '"state/state.json" is damaged: breaks a rule on "shut_out" and "revived"' status
