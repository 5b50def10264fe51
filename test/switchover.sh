#!/bin/sh
# Switchovers by the built program, $PROGRAM. The driver is sh, so each of its commands is a script.
# The primary takes 5 last writes as it's stopped, and a copy gains 5 records each time it's asked.
# It runs in an empty folder.
set -eu

cat > common <<'END'
name=$1
. "./$name"
save() {
  echo "up=$up role=$role position=$position applied=$applied applies=$applies source=$source eras='$eras'" > "$name.$$"
  mv "$name.$$" "$name"
}
END
cat > status <<'END'
. ./common
[ $up = yes ] || exit 1
if [ $role = primary ]; then
  echo "{\"role\":\"primary\",\"history\":{\"eras\":[$eras],\"position\":$position}}"
  exit
fi
link='"source":null,"in_contact":false'
if [ -n "$source" ]; then
  set -- $(. "./$source"; echo $up $position "$eras")
  contact=false
  if [ $1 = yes ]; then
    contact=true eras=$3 position=$((position + 5 < $2 ? position + 5 : $2))
    [ $applies = no ] || applied=$position
    save
  fi
  link="\"source\":\"$source\",\"in_contact\":$contact"
fi
echo "{\"role\":\"copy\",\"history\":{\"eras\":[$eras],\"position\":$position},\"applied\":$applied,$link}"
END
cat > stop-writes <<'END'
. ./common
[ $up = yes ] || exit 1
[ $role = primary ] || exit 0
role=copy position=$((position + 5))
applied=$position
save
END
cat > resume-writes <<'END'
. ./common
[ $up = yes ] || exit 1
role=primary
save
END
cat > shut-out <<'END'
. ./common
up=no
save
END
cat > promote <<'END'
. ./common
[ $up = yes ] || exit 1
[ $role = copy ] || exit 0
role=primary source= eras="$eras,{\"number\":$2,\"after\":$position}"
save
END
cat > repoint <<'END'
. ./common
[ $up = yes ] || exit 1
source=$2
save
END

era1='{"number":1,"after":0}'

# put SERVER SETTING...
put() { name=$1; shift; echo "$*" >> "$name"; }

# begin [NEWEST_ERA PHASE SET_ASIDE SHUT_OUT]: db1 is the primary, and all three have 100 records.
begin() {
  rm -rf state db1 db2 db3
  for each in db1 db2 db3; do
    put $each "up=yes role=copy position=100 applied=100 applies=yes source=db1 eras='$era1'"
  done
  put db1 role=primary source=
  [ $# != 0 ] || return 0
  mkdir state
  echo "{\"primary\":\"db1\",\"known\":{\"eras\":[$era1],\"position\":100},\"newest_era\":$1," \
    "\"phase\":$2,\"set_aside\":$3,\"shut_out\":$4}" > state/state.json
}

# expect CODE ARGUMENT...: the output has to be what's on standard input.
expect() {
  wanted=$1
  shift
  code=0
  "$PROGRAM" --state state --driver sh -s db1 -s db2 -s db3 "$@" > out 2> errors < /dev/null ||
    code=$?
  diff - out
  test $code = "$wanted"
}

# expect_failure MESSAGE ARGUMENT...
expect_failure() {
  message=$1
  shift
  expect 1 "$@" < /dev/null
  test "$(tail -n 1 errors)" = "steward: $message"
}

# expect_refusal REASON
expect_refusal() {
  cp state/state.json before
  expect_failure "can't switch over to db3: $1" switchover db3
  cmp before state/state.json
}

# db3 is within --max-lag, and still has to get every record.
begin
put db3 position=75 applied=75
expect 0 --max-lag 50 --interval 50ms switchover db3 <<'END'
the primary is db3, in era 2
db1 is shut out
END
expect 3 status <<'END'
db1 doesn't answer: the driver exited with 1
db2 follows db3 (era 2, position 105, applied 105)
db3 accepts writes (era 2, position 105)
the primary is db3, in era 2
db1 is shut out
the last known position is 105
END

# db2 never applies the last records.
begin 1 '"watching"' '{}' '[]'
put db2 applies=no
expect_failure 'the switchover was called off: the patience ran out' \
  --max-lag 50 --interval 50ms --patience 1s switchover db2
expect 0 status <<'END'
db1 accepts writes (era 1, position 105)
db2 follows db1 (era 1, position 105, applied 100)
db3 follows db1 (era 1, position 105, applied 105)
the primary is db1, in era 1
the last known position is 105
END

begin 1 '{"promoting":{"server":"db2","era":2}}' '{}' '["db1"]'
put db1 up=no
expect_refusal 'a change of primary is under way'

begin 2 '"watching"' '{"db2":"second_primary"}' '[]'
put db2 "up=no role=primary source= eras='$era1,{\"number\":2,\"after\":100}'"
expect_refusal 'another server may be accepting writes'

begin 1 '"watching"' '{}' '[]'
put db3 source=db2
expect_refusal "it isn't a sound copy in contact with the primary"

# The driver is from before there were switchovers.
begin 1 '"watching"' '{}' '[]'
rm stop-writes resume-writes
expect 1 --interval 50ms --patience 60s switchover db2 < /dev/null
grep -q "the switchover was called off: the primary's writes couldn't be stopped" errors
