# Three pretend servers, for the scripts that read this file. The primary takes 5 last writes as
# it's stopped, and a copy gains 5 records each time it's asked.

. "$(dirname "$0")/helpers"

cat > common <<'END'
name=$1
. "./$name"
save() {
  echo "up=$up role=$role position=$position applied=$applied applies=$applies source=$source eras='$eras'" > "$name.$$"
  mv "$name.$$" "$name"
}
END
cat > status <<'END'
. ./common
[ $up = yes ] || exit 1
if [ $role = primary ]; then
  echo "{\"role\":\"primary\",\"history\":{\"eras\":[$eras],\"position\":$position}}"
  exit
fi
link='"source":null,"in_contact":false'
if [ -n "$source" ]; then
  set -- $(. "./$source"; echo $up $position "$eras")
  contact=false
  if [ $1 = yes ]; then
    contact=true eras=$3 position=$((position + 5 < $2 ? position + 5 : $2))
    [ $applies = no ] || applied=$position
    save
  fi
  link="\"source\":\"$source\",\"in_contact\":$contact"
fi
echo "{\"role\":\"copy\",\"history\":{\"eras\":[$eras],\"position\":$position},\"applied\":$applied,$link}"
END
cat > stop-writes <<'END'
. ./common
[ $up = yes ] || exit 1
[ $role = primary ] || exit 0
role=copy position=$((position + 5))
applied=$position
save
END
cat > resume-writes <<'END'
. ./common
[ $up = yes ] || exit 1
role=primary
save
END
cat > shut-out <<'END'
. ./common
up=no
save
END
cat > promote <<'END'
. ./common
[ $up = yes ] || exit 1
[ $role = copy ] || exit 0
role=primary source= eras="$eras,{\"number\":$2,\"after\":$position}"
save
END
cat > repoint <<'END'
. ./common
[ $up = yes ] || exit 1
source=$2
save
END

# put SERVER SETTING...
put() { name=$1; shift; echo "$*" >> "$name"; }

# begin: db1 is the primary, all three have 100 records, and nothing has been saved.
begin() {
  rm -rf state db1 db2 db3
  for each in db1 db2 db3; do
    put $each "up=yes role=copy position=100 applied=100 applies=yes source=db1 eras='$era1'"
  done
  put db1 role=primary source=
}
