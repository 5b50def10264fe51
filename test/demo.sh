#!/bin/sh
# How the demonstration driver stops and resumes writes, as the built program, $PROGRAM, sees it. It
# runs in an empty folder.
set -eu

demo=$(dirname "$0")/../demo/driver

# expect_servers: what the two servers say has to be what's on standard input.
expect_servers() {
  "$PROGRAM" --state state --driver "$demo" -s db1 -s db2 status < /dev/null | grep ^db > out
  diff - out
}

"$demo" create db1 db2
"$demo" write db1 42
for _ in 1 2; do "$demo" stop-writes db1; done
if "$demo" write db1 1 2> /dev/null; then exit 1; fi
expect_servers <<'END'
db1 is a copy that follows nobody (era 1, position 42, applied 42)
db2 follows db1 (era 1, position 42, applied 42)
END

for _ in 1 2; do "$demo" resume-writes db1; done
"$demo" write db1 1
if "$demo" resume-writes db2 2> /dev/null; then exit 1; fi
expect_servers <<'END'
db1 accepts writes (era 1, position 43)
db2 follows db1 (era 1, position 43, applied 43)
END

# A server whose writes were stopped can be repointed and promoted, as any copy can.
"$demo" stop-writes db1
"$demo" promote db2 2
"$demo" repoint db1 db2
"$demo" stop-writes db2
"$demo" promote db1 3
"$demo" repoint db2 db1
"$demo" write db1 1
expect_servers <<'END'
db1 accepts writes (era 3, position 44)
db2 follows db1 (era 3, position 44, applied 44)
END
