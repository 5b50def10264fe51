#!/bin/sh
# How the demonstration driver stops and resumes writes, as the built program, $PROGRAM, sees it. It
# runs in an empty folder.
set -eu

. "$(dirname "$0")/helpers"

# expect_servers: what the two servers say has to be what's on standard input.
expect_servers() {
  "$PROGRAM" --state state --driver "$DEMO" -s db1 -s db2 status < /dev/null | grep ^db > out
  diff - out
}

"$DEMO" create db1 db2
"$DEMO" write db1 42
for _ in 1 2; do "$DEMO" stop-writes db1; done
if "$DEMO" write db1 1 2> /dev/null; then exit 1; fi
expect_servers <<'END'
db1 is a copy that follows nobody (era 1, position 42, applied 42)
db2 follows db1 (era 1, position 42, applied 42)
END

for _ in 1 2; do "$DEMO" resume-writes db1; done
"$DEMO" write db1 1
if "$DEMO" resume-writes db2 2> /dev/null; then exit 1; fi
expect_servers <<'END'
db1 accepts writes (era 1, position 43)
db2 follows db1 (era 1, position 43, applied 43)
END

# A server whose writes were stopped can be repointed and promoted, as any copy can.
"$DEMO" stop-writes db1
"$DEMO" promote db2 2
"$DEMO" repoint db1 db2
"$DEMO" stop-writes db2
"$DEMO" promote db1 3
"$DEMO" repoint db2 db1
"$DEMO" write db1 1
expect_servers <<'END'
db1 accepts writes (era 3, position 44)
db2 follows db1 (era 3, position 44, applied 44)
END
