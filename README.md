# Database Failover Steward
Watches a primary database and its copies. When the primary is lost and the copies agree, it shuts
the primary out, lets the best copy catch up, promotes it and repoints the rest. Servers whose
histories have diverged are set aside and reported.

## Try it
Build it with `stet build`, which writes tmp/main. Then fail over three pretend servers:

    mkdir -p tmp/try && cd tmp/try
    ../../demo/driver create db1 db2 db3
    ../../demo/driver write db1 42
    options="--state state --driver ../../demo/driver -s db1 -s db2 -s db3"
    ../main $options --patience 2s watch &
    sleep 2; ../../demo/driver crash db1; sleep 8
    ../main $options status
    kill $!

| Command | What it does |
|-|-|
| `watch` | Polls all the servers at once, acts, and logs each change on standard error, until a signal stops it. |
| `status` | Polls once, prints what it finds, and changes nothing. It exits with 3 if anything needs attention. Give it the same options as `watch`. |
| `adopt SERVER` | Takes that server as the primary, and gives up any failover. It has to be the only one that accepts writes. |

`--max-lag` is how many records a successor may be missing, and is 0 unless you set it. `--help` has
the other options. A wrong command line exits with 2, and any other failure with 1.

To change the primary by hand, or to end a failover that can't finish: stop the steward, make sure
that only the server you want can accept writes, `adopt` it, and start the steward again.

## The driver
The steward reaches the servers only through a program of yours, such as demo/driver. It exits with
0 once it has done what was asked. A command may be interrupted or repeated, so each has to be safe
to run again, and must not take effect after it has been stopped.

| The steward runs | The driver |
|-|-|
| `status SERVER` | Prints JSON as below, or fails if the server can't be reached. |
| `shut-out SERVER` | Makes sure that it accepts no writes and feeds no copy, as by switching it off. It succeeds if that's already so. |
| `promote SERVER ERA` | Makes it a primary, in a new era with that number or a higher one. |
| `repoint SERVER PRIMARY` | Sets it to follow PRIMARY, even if that is down. |

    {"role":"primary","history":{"eras":[{"number":1,"after":0},{"number":2,"after":90}],"position":120}}
    {"role":"copy","history":{"eras":[{"number":1,"after":0}],"position":88},"applied":80,"source":"db1","in_contact":false}

A position counts records, and an era wrote those that come `after` its position. A primary's
position includes all that it has sent, and a copy's all that it has received. `source` is the server
that the copy is set to follow, spelled as in `--server`, or null. A server that has been shut out
must not say `primary`. Histories are compared only by these numbers, so every promotion, even one
by hand, has to begin a new era.

## What's proved
These take the driver's answers as true.
- A copy is promoted only after the state that names it as the successor has been saved, and then
  the driver has confirmed that the old primary is shut out.
- No promotion is planned while any server says that it accepts writes, or any copy says that it's
  in contact with the old primary.
- A successor hasn't diverged, and trails the last known position by no more than `--max-lag`, both
  when it's chosen and whenever its promotion is planned. When it's chosen, no fit copy that
  answered has more records. Its promotion is planned only when it has applied them all.
- Until a failover ends, no poll lowers the last known position. It's at least as far as the
  primary and each other copy have just said, apart from those that have diverged.
- No poll or plan replaces a successor, or ends its failover other than by making it the primary.
- No plan repoints a server that has diverged. If a history isn't judged to have diverged, each
  record that it shares with the primary's was written in the same era.
- No plan shuts out a primary for the first time while a copy is in contact with it, or while it
  accepts writes and hasn't been set aside.

## What's only tested
That a failover happens at all and finishes; the patience and the count of copies that agree; that
the loop carries out its plans and resumes from what it saved; reading the driver's answers and exit
codes, and sorting the servers by role; which servers are set aside; and all that's reported. The tests run the whole program against
simulated servers, with kills, power cuts, a failing disk, hung commands and random sequences of
events, and the built program against 100 pretend servers. It hasn't been run against a real database.
