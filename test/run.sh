#!/bin/sh
# Tests the built program, $PROGRAM, with a real driver. It runs in an empty folder.
set -eu

cat > driver <<'END'
#!/bin/sh
case $2 in
  # It leaves a process behind that holds its output open, as SSH may.
  db1) echo '{"role":"primary","history":{"eras":[{"number":1,"after":0}],"position":7}}'; sleep 3 & ;;
  db2) sleep 60 ;;
  db3) echo 'no route to host' >&2; exit 3 ;;
esac
END
chmod +x driver

code=0
"$PROGRAM" --state state --driver ./driver -s db1 -s db2 -s db3 --poll-timeout 2s status > out ||
  code=$?
test $code = 3
diff - out <<'END'
db1 accepts writes (era 1, position 7)
db2 doesn't answer: the driver timed out
db3 doesn't answer: the driver exited with 3: no route to host
the primary is db1, in era 1
the last known position is 7
END
