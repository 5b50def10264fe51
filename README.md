# Database Failover Steward
A database often has one server that accepts writes, the *primary*, and several *copies* that follow
it. When the primary dies, somebody has to choose its successor, and this program does that. It
shuts the old primary out, promotes the best copy and points the other copies at it. That is a
*failover*. You can also ask it to change a working primary, which is a *switchover*.

The steward knows no particular database. It reaches the servers only through a program of yours,
the *driver*. It hasn't been run against a real database.

## Try a failover
This builds the steward, makes three pretend servers with 42 records each, and crashes the primary.
Run it from this folder.

    stet build
    rm -rf tmp/try && mkdir tmp/try && cd tmp/try
    ../../demo/driver create db1 db2 db3
    ../../demo/driver write db1 42
    ../main --state state --driver ../../demo/driver -s db1 -s db2 -s db3 \
      --patience 2s watch 2> log &
    sleep 2; ../../demo/driver crash db1; sleep 10
    kill $!
    ../main --state state --driver ../../demo/driver -s db1 -s db2 -s db3 status

The file `log` tells what the steward did, and the last command prints the result:

    db1 doesn't answer: the driver exited with 1: db1 is down
    db2 accepts writes (era 2, position 42)
    db3 follows db2 (era 2, position 42, applied 42)
    the primary is db2, in era 2
    db1 is shut out
    the last known position is 42

A server's *position* is how many records it has, and the *known records* are those up to the last
position that the steward has seen. An *era* is one primary's time in charge, and each promotion
begins a new one. The steward compares these numbers to find a server whose history has *diverged*
from the primary's. It *sets aside* any server whose records it doubts, which means that it reports
that server, and neither promotes nor repoints it. A copy that isn't set aside or shut out is
*sound*.

## Commands
Each command needs `--state` for the folder in which the steward keeps what it knows, `--driver`,
and `-s` once for each server. `--help` describes all the options.

| Command | What it does |
|-|-|
| `watch` | It polls all the servers at once, acts, and logs on standard error, until a signal stops it. |
| `status` | It polls once, prints what it finds, and changes nothing. It exits with 3 if anything needs attention. Give it the same options as `watch`. |
| `switchover SERVER` | It makes that copy the primary, with or without `watch`. |
| `adopt SERVER` | It accepts a primary that you have chosen by hand, and gives up any failover or switchover. |

A wrong command line exits with 2, lost output with 101, and any other failure with 1.

A failover begins once the primary has stayed lost for `--patience`, and most of the copies have
lost it too. `--max-lag` is how many of the known records the successor may lack, and is 0 unless
you set it. `--never-promote NAME` keeps a server from being promoted, such as a copy that applies
its records late. Restart `watch` to change any of these.

A switchover stops the primary's writes, waits until SERVER has applied every record, shuts the
primary out and promotes SERVER. If that can't be done within `--patience`, which should be several
times `--interval`, it's called off and writes are resumed. The command waits until a primary is
working, and exits with 0 if that's SERVER. The old primary stays shut out for its maintenance, and
`watch` repoints it once you bring it back as a copy. **If you stop the command halfway and no
steward is watching, nobody may accept writes until you run it again, or run `watch`.**

NOTES.md has the finer rules.

## The driver
demo/driver is one to start from. A driver exits with 0 once it has done what was asked. A command
may be interrupted or repeated, so each has to be safe to run again, and must not take effect after
it has been stopped. What a command other than `status` prints on standard error is added to the log
when it ends. A process that it leaves running has to write somewhere else.

| The steward runs | The driver |
|-|-|
| `status SERVER` | Prints JSON as below, or fails if the server can't be reached. |
| `shut-out SERVER` | Makes sure that it accepts no writes and feeds no copy, as by switching it off. It succeeds if that's already so. |
| `promote SERVER ERA` | Makes it a primary, in a new era with that number or a higher one. It begins the era before it accepts writes. |
| `repoint SERVER PRIMARY` | Sets it to follow PRIMARY, even if that is down. |
| `stop-writes SERVER` | Makes it accept no writes, but go on feeding its copies. It then answers as a copy that follows nobody, with all its records. Only a switchover needs this and the next. |
| `resume-writes SERVER` | Undoes that, in the same era. |

    {"role":"primary","history":{"eras":[{"number":1,"after":0},{"number":2,"after":90}],"position":120}}
    {"role":"copy","history":{"eras":[{"number":1,"after":0}],"position":88},"applied":80,"source":"db1","in_contact":false}

A position counts records, and an era wrote those that come `after` its position. A primary's
position includes all that it has sent, and a copy's all that it has received. `source` is the
server that the copy is set to follow, spelled as in `--server`, or null. A server that has been
shut out must not say `primary`. Histories are compared only by these numbers, so every promotion,
even one by hand, has to begin a new era.

## Recovering by hand
When the steward can't go on, `status` and the log say why, in a line that begins with `waiting:`.

**To change the primary by hand,** or to end a failover or a switchover that can't finish, stop the
steward and any `switchover` command. Make sure that only the server you want can accept writes, in
an era of its own that isn't before the present primary's. Then `adopt` it, and start the steward
again.

**If it says `the primary is set aside, so a person has to adopt a server`,** the primary doesn't
have all the known records. It may have been wiped or restored, or a copy may have records from
elsewhere, and the numbers can't show which. So there's no failover, and **even a wiped primary
keeps taking writes until a person comes.** Stop the steward, and find out which server has the
right records.

| To keep the primary | To replace it |
|-|-|
| 1. Make sure that no other server accepts writes. | 1. Shut it out yourself. |
| 2. Give it a new era, as by making it a copy and promoting it again. | 2. Promote the copy that you trust, in a new era. |
| 3. `adopt` it. | 3. `adopt` that copy. |

The era's number has to be higher than any in use. Then start the steward again.

**If it says `the successor trails the last known position too far`,** and the successor accepts
writes, that server was promoted with too many records missing. It too keeps taking writes. Stop the
steward, and `adopt` the successor to give those records up. To keep them, replace it by the steps
above, with a copy that has them.

**If it says `the successor is never to be promoted`,** you named that server after it was chosen.
Nobody accepts writes until you restart without that option, or `adopt` a server.

**If a server stays set aside,** rebuild it from the primary, and it rejoins. Do the same with any
other whose records you doubt.

**If a former primary is gone for good,** remove its `-s` option. The steward shuts it out again
before each promotion, and waits for as long as that fails.

## What's proved
The compiler proves these for every input. They take the driver's answers as true, and are about
what the servers said when they were last polled. Some rely on each server's being named once, which
is checked as the command line is read.

- No copy is promoted until its choice has been saved, and the driver has confirmed that the old
  primary is shut out. Nor is one promoted while any server says that it accepts writes.
- A failover shuts the primary out only if that isn't set aside and doesn't say that it accepts
  writes, no copy can reach it, most of the sound copies have lost it, and one could replace it.
- The successor lacks no more than `--max-lag` of the known records, and has applied all that it
  has. When a failover chooses it, no sound copy that answered and may be promoted has more.
- The steward never promotes a server that its own `--never-promote` options name.
- A failover keeps its successor until it ends or you `adopt` a server. The state is saved before
  any command changes a server, and a restarted steward begins with it, if the file is as it was
  left.
- A copy whose history has diverged is set aside, and so is a primary that accepts writes without
  all the known records. A server that's set aside is never promoted or repointed.
- If a server is set aside for records that may be wrong though their numbers fit, so is a copy that
  takes records from it, unless that copy has reached the era of a primary that isn't in doubt.
- If a server that was shut out says that it accepts writes, nobody is promoted until it's shut out
  again, answers as a copy, is adopted or is removed from the servers.
- A switchover promotes its server only with every known record. That these include the primary's
  last records before its writes stopped is only tested, so **"a switchover loses no record" is only
  partly proved.**
- Writes are never resumed on a primary that's shut out, or whose last answer lacked more than
  `--max-lag` of the known records, or while another server that has accepted writes may still be
  doing so.
- `adopt` never goes back to an earlier era, or gives a successor's era to another server.
- Once the patience has run out and nothing holds a failover up, the steward plans its next step.

A driver's answer and the saved state are checked each time they're read. An answer that makes no
sense counts as none, and a state that's damaged or contradicts itself is refused.

## What's only tested
- The steward runs all the steps that it plans, so a failover finishes and the copies are repointed.
  It keeps to `--patience`, breaks ties as NOTES.md says, and finishes a half-done promotion.
- The known records include those of a primary that answers as a copy.
- The steward saves what it learns in rounds that run no command, a save outlasts a power cut, and
  the lock keeps other stewards out.
- A switchover is called off if a command fails as writes are being stopped. A request reaches a
  watching steward, and the command takes over from one that stops.
- A log that's closed or on a full disk doesn't stop a failover.
- The command line and the driver's answers are read correctly, the driver gets the right words, and
  `status` and the log tell the truth. Finding the first primary and most of `adopt` are also only
  tested.

The tests run the whole program against two to five simulated servers, with kills, power cuts, a
failing disk, hung commands and a person's meddling, and judge each command as it arrives. The built
program is also run against 100 pretend servers.

## Limits
**Running it**
- **The state folder has to be the steward's alone.** `watch` and `switchover` delete any file in it
  whose name begins with `request-` or `reply-`, and a folder with such a name can keep requests
  from being read. If you remove the state folder under `watch`, a second steward can start.
- **A log that isn't being read stops the steward,** even in the middle of a failover, until it's
  read again. So don't send it to a pager, or to a collector that can get stuck.
- The log has no line for a server that has rejoined, so ask `status`. What only `status` or a
  refused command sees isn't remembered.
- While the state can't be saved, the steward only polls. A stopped primary stays stopped, and a
  former primary that comes back isn't shut out again.
- One command that hangs, such as a `repoint`, slows every round by `--command-timeout`.
- An older build may refuse the state while a switchover is being called off or a server is set
  aside, or forget who has to be shut out again and that a stopped primary lacked records. A build
  from before `switchover` answers no request, and can't open this one's state.

**Failovers**
- **A former primary that only `adopt` replaced isn't shut out before a promotion.** Nor is a silent
  server that a person promoted out of the steward's sight. So two servers can end up accepting
  writes.
- With two copies, one of which is down, there's no failover until that one is back or is removed
  from the servers.
- The successor fetches nothing from the other copies, so records that only they have are lost, up
  to `--max-lag`. With the default of 0, a never-promote copy that's one record ahead of the others
  blocks the failover.
- If the successor dies for good, or never finishes applying its records, nobody accepts writes
  until a person adopts another server.
- A successor is judged by what was known before the poll in which it accepts writes. A copy that
  first shows more records in that poll, or later, is reported as diverged.
- A steward that starts on a failover whose shut-out wasn't confirmed doesn't wait for `--patience`
  again, however old that state is. An interrupted failover may give its successor a higher era.

**Switchovers**
- **`switchover` can exit with 0 when records were lost.** If it's called off and the primary is
  lost, an ordinary failover follows, which may lose up to `--max-lag` records. If that chooses the
  same server, the command prints just what it does after a clean switchover.
- If the command is stopped while it repoints the copies, running it again doesn't finish that, but
  `watch` does.
- A switchover shuts out earlier primaries again, even one that's still under maintenance, unless it
  answers as a copy. If that fails only just before the promotion, it's too late to call off, and
  **nobody accepts writes** until it works, that server answers as a copy or is removed from the
  servers, or a person adopts a server.
- If the steward is killed between a shut-out and the save that follows, the shut-out counts as
  unconfirmed, so the switchover can still be called off.

**Judging by numbers**
- One copy that's further on than the primary in the same era can get the primary set aside. There's
  then no failover until a person comes, even if the primary dies.
- A copy that goes on following a primary that has lost records is set aside, even if its own are
  the true ones. That can leave no copy to promote.
- A copy in a later era than the primary's counts as diverged, so `--max-lag` doesn't protect its
  records. On a first start, a stale primary is believed over it.
- A server that has other records under the primary's era number passes for sound, and can be
  promoted. It may be from another cluster, or have taken writes without a new era, even if the
  steward saw that. So rebuild it before you make it a copy.
- `adopt` accepts a server that was promoted by hand and has since lost records of its new era. A
  copy that has those records can then pass for sound.
- `adopt` can't always tell that an era number was used twice, or which of two servers owns it. It
  looks only at a server's latest era, and accepts a number above the present primary's if the
  steward never saw it, or if the server is set aside or shut out. **After reusing a number, rebuild
  every other server from the one that you adopt.**
- Adopting a server whose records were in doubt sets the others aside, but not if that server was
  also seen accepting writes beside the primary.

**What it can't see**
- The steward doesn't know what happens to a server while it's silent, or between its answer and the
  next command. A stopped primary that takes writes again and stays silent looks like one that was
  shut out, unless a copy shows those records.
- A primary may lose records and write past the last known position between two answers, or a copy
  may take such records without being seen in contact with it. That copy can still be promoted.
- A former primary that writes over lost records passes for sound as a copy, unless it's seen
  accepting writes short of the position at which its era ended.
