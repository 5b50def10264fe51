#!/bin/sh
# A failover by the built program, $PROGRAM, with a driver that prints on standard error, whatever
# has become of the steward's log. It runs in an empty folder.
set -eu

. "$(dirname "$0")/helpers"

cat > driver <<'END'
#!/bin/sh -e
echo "about to $*" >&2
if [ "$1" = promote ] && [ -e file ]; then (sleep 2; touch servers/survived) & fi
exec "$DEMO" "$@"
END
chmod +x driver

wait_seconds=30
options="--state state --driver ./driver -s db1 -s db2 -s db3 --patience 500ms --interval 100ms"

fail_over() {
  log=$1
  rm -rf servers state
  "$DEMO" create db1 db2 db3
  start_steward
  wait_for test -e state/state.json
  "$DEMO" crash db1
  wait_for grep -qx db2 servers/db3/source
  kill $steward
  wait $steward || true
}

# Its reader goes away after one line.
mkfifo pipe
head -n 1 pipe > /dev/null &
fail_over pipe

# The disk is full.
if [ -w /dev/full ]; then fail_over /dev/full; fi

# A log that works gets what the driver printed, and what the driver leaves running is left alone.
fail_over file
grep -q 'about to promote db2 2' file
wait_for test -e servers/survived
