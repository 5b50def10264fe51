# Database Failover Steward
Watches a primary database and its copies. When the primary is lost and the copies agree, it shuts
the primary out, lets the best copy catch up, promotes it and repoints the rest. Servers whose
histories have diverged are set aside and reported. It can also switch the primary on purpose,
without losing a record.

## Try it
Build it with `stet build`, which writes tmp/main. Then fail over three pretend servers, and switch
over to another:

    mkdir -p tmp/try && cd tmp/try
    ../../demo/driver create db1 db2 db3
    ../../demo/driver write db1 42
    options="--state state --driver ../../demo/driver -s db1 -s db2 -s db3"
    ../main $options --patience 2s watch &
    sleep 2; ../../demo/driver crash db1; sleep 8
    ../main $options status
    ../main $options switchover db3
    kill $!

| Command | What it does |
|-|-|
| `watch` | Polls all the servers at once, acts, and logs what it finds and does on standard error, until a signal stops it. |
| `status` | Polls once, prints what it finds, and changes nothing. It exits with 3 if anything needs attention. Give it the same options as `watch`. |
| `switchover SERVER` | Makes that copy the primary, without losing a record. It works with or without `watch`. |
| `adopt SERVER` | Takes that server as the primary, and gives up any failover or switchover. It has to be the only one that accepts writes, in an era of its own that isn't before the present primary's. |

`--max-lag` is how many records a successor may be missing, and is 0 unless you set it. `--help` has
the other options. A wrong command line exits with 2, lost output with 101, and any other failure
with 1.

To change the primary by hand, or to end a failover or a switchover that can't finish: stop the
steward and any `switchover` command, make sure that only the server you want can accept writes,
`adopt` it, and start the steward again.

## Copies that are never to be promoted
Give `--never-promote NAME` once for each server that mustn't become the primary, such as a copy
that applies its records late. A failover chooses the best of the others, and a switchover to it is
refused. If only listed copies are fit, no failover begins, and `status` and the log say:

    waiting: the only fit copies are never to be promoted

The list isn't saved, and a watching steward goes by its own, so restart `watch` to change it. It
may name the present primary, which stays the primary, and `adopt` ignores it. In every other way a
listed copy is a copy. So its records count toward `--max-lag`, and it's set aside as diverged if it
has more than the copy that's promoted.

Listing a successor that has already been chosen doesn't replace it. A switchover is then called
off, unless its shut-out is confirmed. Otherwise **nobody accepts writes** until you take that
server off the list or `adopt` one, and the steward says:

    waiting: the successor is never to be promoted

## Switching over
`switchover SERVER` needs a working primary, no other server that may be accepting writes, and no
other change of primary under way. SERVER has to be a sound copy in contact with the primary, and
not on the `--never-promote` list. Otherwise it says which is wrong, and changes nothing. The steps
are:

1. Shut out again each earlier primary that the steward shut out, unless it answers as a copy, and
   then stop the primary's writes.
2. Wait until it answers as a copy, and SERVER has applied every record, whatever `--max-lag` is.
3. Shut the primary out.
4. Promote SERVER and repoint the copies, as in a failover.

Until the primary's shut-out is confirmed, it's called off if a command of step 1 fails,
`--patience` runs out, either server is set aside, another accepts writes, or a steward that has
SERVER on its list takes over. The primary's writes are then resumed, or it's failed over if it's
lost. Each step takes a round, so make `--patience` several times `--interval`.

If the stopped primary answers lacking more than `--max-lag` of the known records, its writes stay
stopped until it answers with enough of them, even if it goes silent or the steward restarts. It can
still be failed over. Meanwhile the steward says:

    waiting: the primary answers without all the known records

The command waits until it's over and a primary is working, and exits with 0 if that's SERVER. A
steward that's watching does the work, by its own options. If there's none, or it stops, the command
is the steward until it exits, so `watch` can't start meanwhile.

Stopping the command withdraws a request that hasn't begun, and doesn't call off one that has. **If
no steward is left, nobody may accept writes until you run `watch` or the same command again.**

The old primary stays shut out, for its maintenance. Bring it back as a copy, and `watch` repoints
it.

## When a former primary comes back
A shut-out server that says that it accepts writes is shut out again, in each round until that's
confirmed, even if it goes silent or the steward restarts. That also ends if it answers as a copy,
is adopted or is taken off the list. Meanwhile no writes are resumed, no switchover begins and
nobody is promoted, and `status` and the log say:

    db1 has to be shut out again

If it accepts writes short of the position at which its era ended, it's writing over records that it
has lost. It's then set aside, and so are the copies in contact with it. Rebuild them from the
primary, since each rejoins only as a copy in the present era.

## When records seem to have been lost
A primary that accepts writes without all the known records is set aside. It may have been wiped or
restored, or a copy may have records from elsewhere, and the numbers can't show which. So there's no
failover, and **even a wiped primary keeps running, and taking writes, until a person comes.**
`status` and the log say:

    waiting: the primary is set aside, so a person has to adopt a server

Stop the steward, and find out which server has the right records.

| To keep the primary | To replace it |
|-|-|
| 1. Make sure that no other server accepts writes. | 1. Shut it out yourself. |
| 2. Give it a new era, as by making it a copy and promoting it again. | 2. Promote the copy that you trust, in a new era. |
| 3. `adopt` it. | 3. `adopt` that copy. |

The era's number has to be higher than any in use. Then start the steward again. A server that stays
set aside rejoins once it's a copy in the new era, so rebuild it from the primary. Do the same with
any other whose records you doubt.

A successor may also turn out to accept writes with more than `--max-lag` of the known records
missing. It's then set aside, and not shut out, so it too keeps taking writes. The steward says:

    waiting: the successor trails the last known position too far

Stop the steward, and `adopt` the successor to give those records up. To keep them, replace it by
the steps above, with a copy that has them.

## The driver
The steward reaches the servers only through a program of yours, such as demo/driver. It exits with
0 once it has done what was asked. A command may be interrupted or repeated, so each has to be safe
to run again, and must not take effect after it has been stopped. What a command other than `status`
prints on standard error is added to the log when it ends. A process that it leaves running has to
write somewhere else.

| The steward runs | The driver |
|-|-|
| `status SERVER` | Prints JSON as below, or fails if the server can't be reached. |
| `shut-out SERVER` | Makes sure that it accepts no writes and feeds no copy, as by switching it off. It succeeds if that's already so. |
| `promote SERVER ERA` | Makes it a primary, in a new era with that number or a higher one. It begins the era before it accepts writes. |
| `repoint SERVER PRIMARY` | Sets it to follow PRIMARY, even if that is down. |
| `stop-writes SERVER` | Makes it accept no writes, but go on feeding its copies. It then answers as a copy that follows nobody, with all its records. Only a switchover needs this and the next. |
| `resume-writes SERVER` | Undoes that, in the same era. |

    {"role":"primary","history":{"eras":[{"number":1,"after":0},{"number":2,"after":90}],"position":120}}
    {"role":"copy","history":{"eras":[{"number":1,"after":0}],"position":88},"applied":80,"source":"db1","in_contact":false}

A position counts records, and an era wrote those that come `after` its position. A primary's
position includes all that it has sent, and a copy's all that it has received. `source` is the
server that the copy is set to follow, spelled as in `--server`, or null. A server that has been
shut out must not say `primary`. Histories are compared only by these numbers, so every promotion,
even one by hand, has to begin a new era.

## What's proved
The numbers are those of the rules in NOTES.md. All of it takes the driver's answers as true, and
is about what the servers said in the last poll. Some of it relies on each server's being listed
once, which is checked as the command line is read.

In each round, the steward polls the servers, makes a plan of commands, and runs it. The known
records are those up to the last known position. A copy is fit if it isn't set aside, shut out or
diverged, and lacks no more than `--max-lag` of them.

The state is proved to be saved before each command that changes a server. Saving it at other times
is only tested. A restart relies on those saves too, to remember the last known position, who is set
aside or shut out, who has to be shut out again, and whether the primary lacked records.

**Never promoting (10)**
- No steward has the driver promote a server that its own `--never-promote` options name, even one
  that an earlier steward chose.
- No plan chooses such a server. None stops the primary's writes, or shuts it out for the first
  time, for a switchover to one.

**Shutting out (5)**
- Nobody is shut out for the first time but the primary. Then it isn't set aside, and doesn't say
  that it accepts writes. In a failover, no copy is in contact with it, more than half of the copies
  in service say that they've lost it, and some copy that may be promoted is fit to succeed it.
- While it's set aside and not yet shut out, there's no failover, and each plan gives that reason.
- The primary is set aside just when it has diverged, or accepts writes without all the known
  records. No poll clears it while it's the primary.
- A server counts as shut out only once the driver's `shut-out` has exited with 0. While it's
  listed, it stays so until it answers as a copy in the present era, or becomes the primary.
- If it says meanwhile that it accepts writes, each plan shuts it out again and promotes nobody. No
  round forgets that until the driver confirms a shut-out, or it answers as a copy, becomes the
  primary or isn't listed. That `adopt` forgets no other such server is only tested.

**Choosing (2, 4, 6)**
- A successor is chosen only after the shut-out. It hasn't diverged, isn't set aside, and trails the
  last known position by no more than `--max-lag`, both then and whenever its promotion is planned.
  When it's chosen, no fit copy that answered and may be promoted has more records, or in a
  switchover, it has them all.
- Until a failover ends, no poll lowers the last known position. It's at least as far as a sound
  primary that accepts writes has just said, and as each other server that answered as a copy and
  hasn't diverged. Counting the records of a primary that answers as a copy is only tested.

**Promoting (1, 6, 7)**
- A copy is promoted only after the state that names it as the successor has been saved. After that,
  the driver has to confirm that the old primary is shut out. So it does for each earlier primary
  that still counts as shut out and didn't answer as a copy, which leaves out one that only `adopt`
  replaced. Then the successor is asked again, and has to give the same answer.
- No promotion is planned while any server says that it accepts writes, any copy is in contact with
  the old primary, or the successor has records to apply.
- The successor's era is higher than any that a server has shown, apart from its own empty era from
  a promotion that stopped halfway.
- The failover ends just when the successor says that it accepts writes, in that era or a later one,
  and has enough of the known records.
- No round makes a primary of a successor that lacks more than `--max-lag` of the records known
  before its poll, either in memory or in what it saves. Those of its new era don't count. Until
  it's the primary, a successor that accepts writes is a second primary, and no known record is
  forgotten.
- A second primary is set aside, and stays so while it's silent. Meanwhile no failover begins, and
  nobody is chosen or promoted.

**Resuming (3)**
- No round replaces a successor, or ends its failover other than by making it the primary, either in
  memory or in what it saves. Only `adopt` saves in any other way.
- `watch` starts from what it loads. If the file is as a save left it, that's the state that was
  saved, and it starts afresh only if there's no file.

**Switching over (3, 8, 9, 11)**
- One begins only on request, with a working primary, no other server that may be accepting writes,
  and no other change under way. Its server is a sound copy in contact with the primary, and may be
  promoted.
- Writes are stopped only once the driver has confirmed, in that round, the shut-out of each earlier
  primary that still counts as shut out and didn't answer as a copy.
- Its shut-out is first planned when the primary has just answered as a copy with every known
  record, and the successor as a sound copy that has applied them all. It's then planned at once,
  unless it's called off or no era number is left. It's repeated without those answers only if the
  primary is silent and feeds no copy, and the last known position hasn't moved.
- Its successor is promoted, and becomes the primary, only with every known record, whatever
  `--max-lag` is. That these include the primary's last records before its writes stopped is only
  tested, so **"a switchover loses no record" is only partly proved.**
- No round changes its successor, or calls it off once its shut-out is confirmed. Before that, a
  plan calls it off just if the patience has run out, the primary or the successor is set aside, the
  successor is never to be promoted, or another server may be accepting writes.
- A plan resumes writes just when a switchover is being called off, and none of these holds: a
  failover is under way, the primary is set aside, its last answer lacked more than `--max-lag` of
  the records known then, some server says that it accepts writes, or there's a second primary or a
  server that has to be shut out again, even a silent one. So it's never on a server that counts as
  shut out.
- A request succeeds only when its server is the working primary and no change is under way. One
  that has begun ends just when some primary is working and no change is under way.

**Diverged servers (4, 12)**
- A copy that has diverged is set aside. So is one that's a suspect (see NOTES.md), or in contact
  with one, unless it's in a sound primary's era. A change of primary clears no other suspect.
- A former primary that counts as shut out becomes a suspect if it accepts writes where its next
  record would have the numbers of a known one, in an era that has ended.
- No poll clears a listed suspect, other than a successor that takes over, unless it answers as a
  copy that hasn't diverged, in a sound primary's era.
- If there was no suspect before a poll, and it shows no unsound primary, no second one and no
  former one that's writing short of its era's end, then no copy becomes a suspect, and only those
  that have diverged are set aside.
- No plan repoints a server that's set aside, or that's still shut out by a failover. None repoints
  anyone during a failover, or a switchover that's going ahead.
- If a history isn't judged to have diverged, each record that it shares with the primary's was
  written in the same era. A history that's merely behind is never judged to have diverged.
- `adopt` keeps the present era only for the same primary, if that isn't set aside, and without
  lowering the last known position. It never goes back to an earlier era, or gives the successor's
  era to another server.
- If `adopt` takes a primary that was set aside, or a server that's set aside because its records
  may not be the primary's, every other server is out of service unless it has just answered in the
  new era.

**The loop**
- Each command that changes a server is called for by that round's plan, which was made from that
  round's poll. The state behind the plan has been saved first.
- Once the patience has run out, and if nothing holds it up, a failover's plan does shut out the
  primary, choose a successor, or promote it, whichever is next.

## What's checked as it runs
A status that makes no sense counts as no answer. A saved state is refused if it's damaged, or if
its phase doesn't agree with its switchover, or with whether the primary is shut out. So is one that
would have a server shut out again that isn't shut out.

## What's only tested
- That the loop does run all that a plan has, so that a failover finishes and the copies are
  repointed. The timing of `--patience`, the wait for a silent copy, and how ties are broken.
- That a save outlasts a power cut, that the lock keeps other stewards out, and that after a failed
  save the next round starts from that round's state and not an older one.
- That a switchover is called off if `stop-writes` or an earlier primary's shut-out before it fails,
  and that a confirmed shut-out is saved at once. Which refusal is given, and that it changes
  nothing.
- How a request reaches a watching steward, that it's dropped if its command ends first, that the
  command takes over from a steward that stops, and that none of this touches the saved state's
  file.
- That a promotion that stopped halfway is finished, and that a log that's closed or on a full disk
  doesn't stop a failover.
- That a copy in an old era isn't set aside for being in contact with a sound server, in a poll in
  which some other server is or was a suspect.
- That `--never-promote` holds back no other server, and that a wrong name is refused.
- Reading the command line and the driver's answers, and starting the driver with the right words.
- Finding the first primary, the rest of `adopt`, all of `status`, and all that's reported.

The tests run the whole program against simulated servers, with kills, power cuts, a failing disk,
hung commands and half-done promotions. Those servers keep every record, and judge each command by
rules 1 to 5 and 7 to 12 as it arrives.

Random stories have two to five servers and a `--max-lag` from 0 to 4, and in them a person
promotes, demotes, wipes, rebuilds, adopts and switches over to servers, and changes the
`--never-promote` list. The built program is run against 100 pretend servers. It hasn't been run
against a real database.

## Limits
- **The state folder has to be the steward's alone.** `watch` and `switchover` delete any file in it
  whose name begins with `request-` or `reply-`. A folder with such a name can keep `watch` from
  reading any request.
- Removing the state folder under `watch` defeats the lock, so that a second steward can start.
- **A log that isn't being read stops the steward,** even in the middle of a failover, until it's
  read again. So don't send it to a pager, or to a collector that can get stuck.
- The log has no line for a server that has rejoined. `status` shows that.
- **A former primary that only `adopt` replaced isn't shut out before a promotion.** If it comes back
  where the steward can't see it, two servers can accept writes.
- **`switchover` can exit with 0 when records were lost.** If it's called off and the primary is
  lost, an ordinary failover follows, which may lose up to `--max-lag` records. If that chooses the
  same server, the command prints just what it does after a clean switchover.
- If `switchover` is stopped while it repoints the copies, running it again doesn't finish that.
  `watch` does.
- While the state can't be saved, the steward only polls. A stopped primary stays stopped, and a
  former primary that comes back isn't shut out again.
- One command that hangs, such as a `repoint`, slows every round by `--command-timeout`.
- A steward that starts on a failover whose shut-out wasn't confirmed doesn't wait for `--patience`
  again, however old that state is.
- With the default `--max-lag 0`, a never-promote copy that's one record ahead of the others blocks
  a failover.
- `adopt` accepts a server that was promoted by hand and has since lost records of its new era. A
  copy that has those records can then pass for sound.
- With two copies, one of which is down, there's no failover until that one is back or is taken off
  the list.
- If the successor dies for good, or never finishes applying its records, nobody accepts writes
  until a person adopts another server.
- The successor fetches nothing from the other copies, so records that only they have are lost, up
  to `--max-lag`.
- A successor is judged by what was known before the poll in which it accepts writes. A copy that
  first shows more records in that poll, or later, is reported as diverged.
- An interrupted failover keeps its successor, but may give it a higher era than before.
- One copy that's further on than the primary in the same era can get the primary set aside. There's
  then no failover until a person comes, even if the primary dies.
- A copy that goes on following a primary that has lost records is set aside, even if its own are
  the true ones. That can leave no copy fit to succeed.
- A server that was seen to take writes in the primary's own era looks like a rebuilt one once it's
  a copy again, and can be promoted. So rebuild it before you make it a copy.
- A copy in a later era than the primary's counts as diverged, so `--max-lag` doesn't protect its
  records. On a first start, a stale primary is believed over it.
- Of the silent servers, only those that the steward has shut out before are shut out ahead of a
  promotion. So a copy can be promoted beside one that a person promoted out of the steward's sight.
- A switchover shuts out earlier primaries again, as a failover does. That includes one that's still
  under maintenance, unless it answers as a copy.
- If such a shut-out fails only just before the promotion, the switchover can't be called off any
  more. **Nobody accepts writes** until it works, that server answers as a copy or is taken off the
  list, or a person adopts a server. The same goes for an earlier primary that answered as a copy
  when writes were stopped, and so wasn't tried then.
- Only a steward remembers what it sees. An answer that just `status` or a refused command got holds
  nothing back later.
- If the steward is killed between the driver's confirming a shut-out and the save that follows,
  that shut-out counts as unconfirmed, so the switchover can still be called off. Nobody has been
  promoted.
- A `watch` from before there was `switchover` never answers a request, and can't open a state that
  this one has saved.
- A build from before `--never-promote` can't open the state while a switchover is being called off
  because of that list.
- A build that never says `has to be shut out again` forgets which servers have to be, and that a
  stopped primary lacked records. It can't open the state while a failed shut-out is calling a
  switchover off, or while a suspect is set aside as diverged.

## What it can't see
The stories leave these out, or excuse them.
- Whatever happens to a server between its answer and the next command, or while it's silent. A
  repointed copy is judged by what it really has, but for what it got since its answer from a server
  that was shut out or that a person tampered with, such as itself if a person promoted it.
- A primary that takes writes again after a switchover has stopped them, if it's silent from then on
  and no copy shows those records. That looks just like a shut-out that worked.
- A primary that loses records and writes past the last known position, in the same era, between
  two answers. Or a copy that takes such records, and is never seen in contact meanwhile. That copy
  can still be promoted if the shut-out was already confirmed, or once a person has adopted another.
- A server that has other records under the primary's era number, such as one from another cluster,
  or one that took writes without a new era. It passes for sound, and can be promoted unless the
  primary is set aside first.
- A former primary that writes over lost records, and isn't seen accepting writes until it has
  reached the position at which its era ended, or at all. As a copy that's no further than that, it
  passes for sound.
- Which of two servers that a person promoted into the same era owns it. And once a suspect copy has
  been seen as a second primary, adopting it no longer sets the others aside.
- An era number that was used twice, where `adopt` can't tell. It looks only at a server's latest
  era, so one that it refused is accepted once it has a higher era, with the reused one still in its
  history. It also accepts a number above the present primary's that another server has had, if the
  steward never saw that, or if the server to be adopted is set aside or shut out. If both eras
  began at the same position, a copy with the other's records can then pass for sound. **So after
  reusing a number, rebuild every other server from the one that you adopt.**
