# Servers that always give the same answer, for the scripts that read this file.

. "$(dirname "$0")/helpers"

echo 'cat "$1.json" 2>/dev/null' > status

# begin [NAME=VALUE]...: nobody answers, and the state is as save_state writes it.
begin() {
  rm -f db*.json
  save_state "$@"
}

# history POSITION [AFTER]: it's in era 1, or in an era 2 that began after that position.
history() {
  eras=$era1
  [ -z "${2-}" ] || eras="$eras,{\"number\":2,\"after\":$2}"
  echo "{\"eras\":[$eras],\"position\":$1}"
}

# writer SERVER POSITION [AFTER]
writer() { echo "{\"role\":\"primary\",\"history\":$(history "$2" "${3-}")}" > "$1.json"; }

# copy SERVER POSITION APPLIED IN_CONTACT [SOURCE [AFTER]]: it follows db1 unless SOURCE, which is
# JSON, says otherwise.
copy() {
  echo "{\"role\":\"copy\",\"history\":$(history "$2" "${6-}"),\"applied\":$3," \
    "\"source\":${5-\"db1\"},\"in_contact\":$4}" > "$1.json"
}
