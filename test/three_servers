# Three pretend servers, for the scripts that read this file. The driver is sh, so each of its
# commands is a script. The primary takes 5 last writes as it's stopped, and a copy gains 5 records
# each time it's asked.

cat > common <<'END'
name=$1
. "./$name"
save() {
  echo "up=$up role=$role position=$position applied=$applied applies=$applies source=$source eras='$eras'" > "$name.$$"
  mv "$name.$$" "$name"
}
END
cat > status <<'END'
. ./common
[ $up = yes ] || exit 1
if [ $role = primary ]; then
  echo "{\"role\":\"primary\",\"history\":{\"eras\":[$eras],\"position\":$position}}"
  exit
fi
link='"source":null,"in_contact":false'
if [ -n "$source" ]; then
  set -- $(. "./$source"; echo $up $position "$eras")
  contact=false
  if [ $1 = yes ]; then
    contact=true eras=$3 position=$((position + 5 < $2 ? position + 5 : $2))
    [ $applies = no ] || applied=$position
    save
  fi
  link="\"source\":\"$source\",\"in_contact\":$contact"
fi
echo "{\"role\":\"copy\",\"history\":{\"eras\":[$eras],\"position\":$position},\"applied\":$applied,$link}"
END
cat > stop-writes <<'END'
. ./common
[ $up = yes ] || exit 1
[ $role = primary ] || exit 0
role=copy position=$((position + 5))
applied=$position
save
END
cat > resume-writes <<'END'
. ./common
[ $up = yes ] || exit 1
role=primary
save
END
cat > shut-out <<'END'
. ./common
up=no
save
END
cat > promote <<'END'
. ./common
[ $up = yes ] || exit 1
[ $role = copy ] || exit 0
role=primary source= eras="$eras,{\"number\":$2,\"after\":$position}"
save
END
cat > repoint <<'END'
. ./common
[ $up = yes ] || exit 1
source=$2
save
END

era1='{"number":1,"after":0}'

# put SERVER SETTING...
put() { name=$1; shift; echo "$*" >> "$name"; }

# begin [NEWEST_ERA PHASE SET_ASIDE SHUT_OUT]: db1 is the primary, and all three have 100 records.
begin() {
  rm -rf state db1 db2 db3
  for each in db1 db2 db3; do
    put $each "up=yes role=copy position=100 applied=100 applies=yes source=db1 eras='$era1'"
  done
  put db1 role=primary source=
  [ $# != 0 ] || return 0
  mkdir state
  echo "{\"primary\":\"db1\",\"known\":{\"eras\":[$era1],\"position\":100},\"newest_era\":$1," \
    "\"phase\":$2,\"set_aside\":$3,\"shut_out\":$4}" > state/state.json
}

# expect CODE ARGUMENT...: the output has to be what's on standard input.
expect() {
  wanted=$1
  shift
  code=0
  "$PROGRAM" --state state --driver sh -s db1 -s db2 -s db3 "$@" > out 2> errors < /dev/null ||
    code=$?
  diff - out
  test $code = "$wanted"
}

# expect_failure MESSAGE ARGUMENT...
expect_failure() {
  message=$1
  shift
  expect 1 "$@" < /dev/null
  test "$(tail -n 1 errors)" = "steward: $message"
}
