#!/bin/sh
# What the built program, $PROGRAM, does about former primaries and stopped ones. It runs in an
# empty folder.
set -eu

. "$(dirname "$0")/three_servers"

mkdir plain
cp status stop-writes resume-writes shut-out plain

# hook COMMAND: what's on standard input runs before that command of the driver's.
hook() { cat - "plain/$1" > "$1"; }

# begin_after_failover [NAME=VALUE]...: db1 has been failed over to db2. Any settings are those of
# save_state.
begin_after_failover() {
  cp plain/* .
  begin
  put db1 up=no
  put db2 "role=primary source= eras='$era2'"
  put db3 "source=db2 eras='$era2'"
  save_state primary=db2 eras="$era2" newest_era=2 shut_out='"db1"' more='"retired":[]' "$@"
}

# expect_db2_at POSITION
expect_db2_at() {
  expect 3 status <<END
db1 doesn't answer: the driver exited with 1
db2 accepts writes (era 2, position $1)
db3 follows db2 (era 2, position $1, applied $1)
the primary is db2, in era 2
db1 is shut out
the last known position is $1
END
}

# Once stopped, db1 answers 20 times with 60 records, is silent 3 times, and then has all 100 again.
begin
save_state
echo ': >> stopped; echo role=copy position=60 applied=60 >> db1' > stop-writes
hook status <<'END'
[ $1 = db1 ] || exec cat follower
if [ -e stopped ]; then
  echo >> stopped
  case $(($(wc -l < stopped))) in
    21 | 22 | 23) exit 1 ;;
    24) echo position=100 applied=100 >> db1 ;;
  esac
fi
END
echo "{\"role\":\"copy\",\"history\":{\"eras\":[$era1],\"position\":100},\"applied\":100," \
  '"source":"db1","in_contact":true}' > follower
echo 'mv stopped resumed' | hook resume-writes
expect_failure 'the switchover was called off: the patience ran out' \
  --interval 50ms --patience 500ms switchover db2
test "$(wc -l < resumed)" -ge 24

# db1 comes back as db2's writes are stopped. It answers twice, and its next five shut-outs fail.
begin_after_failover
echo ': > asked; : > tried; echo up=yes >> db1' | hook stop-writes
hook status <<'END'
if [ $1 = db1 ] && [ -e asked ]; then
  echo >> asked
  [ $(wc -l < asked) -le 2 ] || exit 1
fi
END
hook shut-out <<'END'
if [ $1 = db1 ] && [ -e tried ]; then
  echo >> tried
  [ $(wc -l < tried) -gt 5 ] || exit 1
fi
END
expect_failure 'the switchover was called off: another server accepted writes' \
  --interval 50ms switchover db3
test "$(wc -l < tried)" -eq 6
cp plain/status .
expect_db2_at 105

# db1 has been restored, and feeds db3.
begin_after_failover more='"retired":["db1"]'
put db1 up=yes position=70
put db3 source=db1 position=70 applied=70
expect 3 status <<'END'
db1 accepts writes (era 1, position 70)
db2 accepts writes (era 2, position 100)
db3 follows db1 (era 1, position 70, applied 70)
the primary is db2, in era 2
db1 has to be shut out again
db1 is set aside: its records may not be the primary's
db3 is set aside: its records may not be the primary's
the last known position is 100
END

# db1 can't be shut out any more.
begin_after_failover
echo '[ $1 != db1 ] || exit 1' | hook shut-out
expect_failure "the switchover was called off: db1 couldn't be shut out: the driver exited with 1" \
  --interval 50ms switchover db3
expect_db2_at 100

# It can, but the first time takes longer than the patience.
begin_after_failover
echo '[ -e slept ] || { : > slept; sleep 6; }' | hook shut-out
expect 0 --interval 50ms --patience 5s switchover db3 <<'END'
the primary is db3, in era 3
db1 is shut out
db2 is shut out
END

# db1 is the only server that's up, in an era before the primary's.
begin_after_failover
put db1 up=yes
put db2 up=no
put db3 up=no
expect_failure "can't adopt db1: its era isn't its own, so give it one above 2 first" adopt db1
save_state primary=db3 eras="$era2,{\"number\":3,\"after\":150}" position=150 newest_era=3 \
  shut_out='"db1","db2"'
put db1 "position=160 eras='$era2'"
expect_failure "can't adopt db1: its era isn't its own, so give it one above 3 first" adopt db1

# There are 100 servers, and 98 of them are former primaries.
begin_after_failover
former='"db1"' servers=
for n in $(seq 4 100); do
  cp db1 "db$n"
  former="$former,\"db$n\"" servers="$servers -s db$n"
done
save_state primary=db2 eras="$era2" newest_era=2 shut_out="$former"
echo '[ $1 != db100 ] || exit 1' | hook shut-out
expect_failure "the switchover was called off: db100 couldn't be shut out: the driver exited with 1" \
  $servers --interval 50ms switchover db3
