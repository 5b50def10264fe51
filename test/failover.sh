#!/bin/sh
# A failover of 100 servers by the built program, $PROGRAM, with real processes and signals. It's
# stopped twice in the middle of the promotion. It runs in an empty folder.
set -eu

DEMO=$(dirname "$0")/../demo/driver
export DEMO

# wait_for TEST...: waits up to a minute for the test to pass.
wait_for() {
  for _ in $(seq 600); do
    if "$@"; then return; fi
    sleep 0.1
  done
  echo "still not true: $*"
  cat log
  exit 1
}

# While the file `hang` exists, a promotion starts a process that never ends.
cat > driver <<'END'
#!/bin/sh
[ "$1" = status ] || echo "$*" >> commands
if [ "$1" = promote ] && [ -e hang ]; then
  sleep 600 &
  echo $! > hung.new
  mv hung.new hung
  wait
fi
exec "$DEMO" "$@"
END
chmod +x driver

names=$(seq -f 'db%g' 100)
options="--state state --driver ./driver --patience 500ms --interval 100ms --poll-timeout 30s"
options="$options $(printf -- '-s %s ' $names)"
start() { "$PROGRAM" $options watch 2>> log & steward=$!; }
has_ended() { ! grep -qs '^State:.[^Z]' "/proc/$1/status"; }

"$DEMO" create $names
"$DEMO" write db1 42
touch hang
start
trap 'kill $steward 2> /dev/null || true' EXIT
wait_for test -e state/state.json
"$PROGRAM" $options status > out
"$DEMO" crash db1

# However the steward ends, the command that it was running ends too.
for signal in KILL TERM; do
  wait_for test -e hung
  kill -$signal $steward
  wait $steward || true
  wait_for has_ended "$(cat hung)"
  rm hung
  if [ $signal = TERM ]; then rm hang; fi
  start
done

all_follow() { test "$(cat servers/*/source | grep -cx db2)" = 98; }
wait_for all_follow
test "$(head -n 1 commands)" = "shut-out db1"
test "$(grep promote commands | sort -u)" = "promote db2 2"
grep -q 'the primary is db2, in era 2' log
