# What the scripts share. Each tries the built program, $PROGRAM, in an empty folder.

DEMO=$(cd "$(dirname "$0")/../demo" && pwd)/driver
export DEMO

log=log
wait_seconds=60

# wait_for TEST...: waits up to $wait_seconds for the test to pass.
wait_for() {
  for _ in $(seq $((wait_seconds * 10))); do
    if "$@"; then return; fi
    sleep 0.1
  done
  echo "with the log in $log, still not true: $*"
  if [ -f "$log" ]; then cat "$log"; fi
  exit 1
}

# start_steward: runs `watch` with $options, until the script ends. Its process id is $steward.
start_steward() {
  "$PROGRAM" $options watch 2>> "$log" &
  steward=$!
  trap 'kill $steward 2> /dev/null || true' EXIT
}

# create_100_servers PATIENCE: they're the demonstration driver's, and db1 is the primary. It sets
# $options to reach them through ./driver.
create_100_servers() {
  names=$(seq -f 'db%g' 100)
  "$DEMO" create $names
  options="--state state --driver ./driver --patience $1 --interval 100ms --poll-timeout 30s"
  options="$options $(printf -- '-s %s ' $names)"
}

# all_follow SERVER: whether all of those do, apart from it and the old primary.
all_follow() { test "$(cat servers/*/source | grep -cx "$1")" = 98; }

era1='{"number":1,"after":0}'
era2="$era1,{\"number\":2,\"after\":100}"

# save_state [NAME=VALUE]...: the defaults are on its first lines. The fields that older builds
# didn't write are left out, unless they're in `more`.
save_state() (
  primary=db1 eras=$era1 position=100 newest_era=1
  phase='"watching"' set_aside= shut_out= more=
  for setting in "$@"; do export "$setting"; done
  mkdir -p state
  echo "{\"primary\":\"$primary\",\"known\":{\"eras\":[$eras],\"position\":$position}," \
    "\"newest_era\":$newest_era,\"phase\":$phase,\"set_aside\":{$set_aside}," \
    "\"shut_out\":[$shut_out]${more:+,$more}}" > state/state.json
)

# expect CODE ARGUMENT...: the output has to be what's on standard input. The servers are db1 to
# db3, and the driver is sh, so each of its commands is a script.
expect() {
  wanted=$1
  shift
  code=0
  "$PROGRAM" --state state --driver sh -s db1 -s db2 -s db3 "$@" > out 2> errors < /dev/null ||
    code=$?
  diff - out
  test $code = "$wanted"
}

# expect_failure MESSAGE ARGUMENT...
expect_failure() {
  message=$1
  shift
  expect 1 "$@" < /dev/null
  test "$(tail -n 1 errors)" = "steward: $message"
}
