#!/bin/sh
# A failover of 100 servers by the built program, $PROGRAM, with real processes and signals. It's
# stopped twice in the middle of the promotion. It runs in an empty folder.
set -eu

. "$(dirname "$0")/helpers"

# While the file `hang` exists, a promotion starts a process that never ends.
cat > driver <<'END'
#!/bin/sh
[ "$1" = status ] || echo "$*" >> commands
if [ "$1" = promote ] && [ -e hang ]; then
  sleep 600 &
  echo $! > hung.new
  mv hung.new hung
  wait
fi
exec "$DEMO" "$@"
END
chmod +x driver

has_ended() { ! grep -qs '^State:.[^Z]' "/proc/$1/status"; }

create_100_servers 500ms
"$DEMO" write db1 42
touch hang
start_steward
wait_for test -e state/state.json
"$PROGRAM" $options status > out
"$DEMO" crash db1

# However the steward ends, the command that it was running ends too.
for signal in KILL TERM; do
  wait_for test -e hung
  kill -$signal $steward
  wait $steward || true
  wait_for has_ended "$(cat hung)"
  rm hung
  if [ $signal = TERM ]; then rm hang; fi
  start_steward
done

wait_for all_follow db2
test "$(head -n 1 commands)" = "shut-out db1"
test "$(grep promote commands | sort -u)" = "promote db2 2"
grep -q 'the primary is db2, in era 2' log
