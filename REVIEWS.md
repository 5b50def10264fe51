# Reviews

## 2027-01-07, at 6fa4190
I ran the built program against demo/driver, with hooks that made single commands fail, hang or
print. The bugs below all use `--interval 50ms --patience 500ms`, and begin with 100 records on
each server and db1 as the primary.

These worked: `--never-promote` with the listed copy ahead, on a saved successor and with wrong
names; odd JSON and extreme options; four `switchover` commands at once, with and without `watch`;
`kill -9` during `stop-writes`; `nohup`; a state that was cut short, empty or behind a link; 300 MB
of driver output; and a failover of 1,000 servers, which took 10 s.

### Bugs, worst first
1. **`watch` and `switchover` delete a person's files from the state folder.**
   - Input: put `request-for-disks.txt`, `reply-to-vendor.eml` and `notes.txt` in the folder that
     `--state` names, and run `watch`.
   - Right: all three stay. The steward didn't write them, and nothing says that the folder has to
     be its alone.
   - Seen: the first two were deleted, with nothing in the log. `switchover db1`, which has nothing
     to do, deletes such a file too. With a folder `request-logs/` that has a file in it, `watch`
     logs `couldn't read the requests`, and `switchover db2` gets no answer until it's stopped.

2. **`adopt` takes back an earlier primary that has lost records, and a diverged copy then passes
   for sound.**
   - Input: `watch --max-lag 20 --never-promote db3`. db1 and db3 reach 120, and the steward sees
     that, while db2 stays at 100. Crash db1, so that db2 is promoted and db3 is set aside. Stop the
     steward, crash db2, and bring db1 back as a primary in era 1 with only 110 records. Run
     `adopt db1`, let db1 write up to 125, and start `watch`.
   - Right: `adopt` refuses, and asks for a new era. NOTES.md says that it refuses a server "that
     has lost records in its era", and db3 shows era 1 at 120 in `adopt`'s own poll. It does refuse
     the same loss if there was no failover in between.
   - Seen: `the primary is db1, in era 1`, and exit 0. db3, whose records 111 to 120 aren't db1's,
     is no longer set aside, and nothing is reported. If it follows db2 at the time, it's repointed
     to db1, against rule 4.

3. **A log that isn't being read stops a failover.**
   - Input: `watch 2> fifo`, with a reader that stays open and stops reading, as a pager or a stuck
     log collector does. Let the pipe fill, and crash db1.
   - Right: the failover goes ahead. README.md says that "a broken log doesn't stop a failover".
   - Seen: no command ran for 30 s, and `status` gave no waiting line. The failover ran once the
     reader read again. With an empty pipe and a `shut-out` that prints 200 KB, it stops just after
     db1 is shut out, with nobody promoted.

4. **A former primary that `adopt` replaced isn't shut out before a promotion.**
   - Input: four servers. Run `watch` and stop it, crash db1, promote db2 by hand in era 2,
     `adopt db2`, and run `watch`. Switch db1 back on, with its `status` still failing. Crash db2.
   - Right: `shut-out db1` comes before the promotion. NOTES.md says so of "each earlier one that
     doesn't answer as a copy", and README.md's Limits say so of silent former primaries.
   - Seen: only db2 was shut out. db3 was promoted, and db1 and db3 both accepted writes.

### For the owner to decide
All but the last are named in README.md or NOTES.md. I tried each, and each can hurt.
- **A switchover can take a healthy cluster down.** If `shut-out` now fails for the primary of an
  earlier failover, the switchover still stops and shuts out the working primary, and only then
  finds out. It can't be called off by then, so nobody accepts writes until a person acts.
- **With the default `--max-lag 0`, a listed copy that's one record ahead blocks the failover,**
  though the other copy is ready.
- **Listing a successor that's already chosen** leaves nobody accepting writes. This is the open
  question in NOTES.md.
- **One hung `repoint` slows every round by `--command-timeout`.** At 5 s, a failover took 10 s in
  place of about one. The default is a minute.
- **Removing the state folder under `watch` defeats the lock.** A `switchover` then ran as a second
  steward. `watch` overwrote its state, and set the new primary and its copy aside.

### What's called proved
In a scratch copy, I made two slips that break a rule, and `stet prove` passed with both. The tests
catch each of them, and README.md now says that they're only tested.
- The last known position ignores a primary that answers as a copy. A switchover can then lose the
  stopped primary's last records.
- After its first save, a steward saves only in rounds that have a command. A restart then forgets
  the last known position, and who was set aside.

## 2027-01-07, at 2f55199
This looks where the review above didn't, with the same setup. The code hasn't changed since, so its
bugs still stand. I mostly tried servers that come back restored, or go silent, after the steward
has seen something wrong with them, and eras that are used twice.

These worked: a `shut-out` that exits with 0 once it has timed out; `kill -9` during `promote`; a
process that `promote` leaves running; the driver's environment and open files; 30 s of hung polls,
which leaked nothing; a switchover through `watch` in a linked folder, and beside a file name that
isn't UTF-8; odd server names and `source` values; and histories of 100,000 eras.

### Bugs, worst first
1. **One failed `status` makes the steward resume writes on a primary that has lost records.**
   - Input: with `watch` running, `switchover db2`. Once db1's writes are stopped, put it back to 60
     records, still answering as a copy. The switchover is called off, and the steward rightly says
     `waiting: the primary answers without all the known records`. Make `status db1` fail once.
   - Right: db1 stays stopped. Rule 7 says so, and NOTES.md says that "its writes aren't resumed
     while it lacks more than `--max-lag`", which is 0 here.
   - Seen: `resume-writes db1` in that round. db1 took new writes from 61 on, in place of 40 records
     that both copies had. All three servers were then set aside.

2. **A shut-out former primary that's seen writing over lost records passes for sound, and so does a
   copy that it feeds.**
   - Input: with `watch` running, `switchover db2`. Restore db1 to 60 records, and let it start as a
     primary. The steward sees that and shuts it out, by when it has written up to 70. Bring it back
     as a copy. Then crash db2.
   - Right: db1 is set aside and reported, by rule 4, since its records 61 to 70 aren't db2's. The
     steward saw it accept writes at 60 in an era that ended at 100. When db3 does the same, it is
     set aside.
   - Seen: `repoint db1 db2`, `status` exited with 0, and after the crash, `promote db1 3`.
   - Also: with four servers, db4 is down at 60 while db1 is failed over. db1 comes back as above,
     and its `shut-out` fails. db4 answers at 70, in contact with it, and is repointed to db2.

3. **`adopt` takes a server in an era that the steward itself gave to another.**
   - Input: under `watch`, crash db1, so that db2 is promoted in era 2. Write up to 150, and crash
     db2, so that db3 is promoted in era 3. Stop the steward, and crash db3. Promote db1 by hand in
     era 2, the next in its own history, let it write up to 160, and `adopt db1`. Bring db2 back as
     a copy, and run `watch`.
   - Right: a refusal, as there is while db1 is at 100. NOTES.md says that `adopt` "refuses a server
     whose era is known to be another's", and the saved history has era 2.
   - Seen: `the primary is db1, in era 2`, and exit 0. db2, whose records 101 to 150 aren't db1's,
     was repointed and rejoined, with nothing reported (rule 4).
   - Also: with four servers, db2 is promoted in era 2, and only db4 follows it to 150. Crash db2,
     take db1 back by `adopt`, crash it, and promote db3 by hand in era 2. `adopt db3` is refused,
     but succeeds once `watch` has seen db3. With db3 at 160, the diverged db4 is repointed to it.

4. **A suspect is cleared without reaching a sound primary's era.**
   - Input: under `watch`, with the copies down, restore db1 to 60 and let it write up to 120.
     Replace it by README.md's steps, with db2 in era 2, and run `watch`. Let db1 start as a
     primary, then make it a copy, and then rewind it to 100, where era 2 began.
   - Right: it stays set aside, since its records 61 to 100 aren't db2's. NOTES.md says that a
     primary that was set aside stays so "until it answers as a copy in the era of a sound primary".
     It does stay so if it comes straight back as a copy.
   - Seen: its reason changed to `its history has diverged`. After the rewind, in era 1, it was
     repointed to db2, and `status` exited with 0.

5. **Writes are resumed beside a former primary that has come back, once that goes silent.**
   - Input: four servers, with db1 failed over to db2. `switchover db3`, and as db2's writes are
     stopped, switch db1 back on as a primary, with its `shut-out` failing. That calls the
     switchover off. Make `status db1` fail, and then let `shut-out db1` work again.
   - Right: db2 isn't resumed until db1 is shut out (rule 9). db1's last word was that it accepts
     writes, and each `shut-out` since has failed.
   - Seen: `resume-writes db2`, so both accepted writes. `shut-out db1` wasn't tried again, and
     `status` said `db1 is shut out`.

6. **The log doesn't say that a server has rejoined.**
   - Input: under `watch`, give db3 an era of its own, and then rebuild it from db1.
   - Right: a line that says so. README.md says that `watch` "logs each change".
   - Seen: the log's last line stays `db3 is set aside: its history has diverged`.

Bug 2 of the review above has a second form. `watch` sees db2, promoted by hand in era 2, and db3
following it, both at 150. Put db2 back to 120, and `adopt db2` still exits with 0.

### For the owner to decide
I tried each, and each can hurt. I left out the limits that the owner has already accepted.
- **`switchover` can exit with 0 after records were lost.** With `--max-lag 20`, db1 died with 10
  records that db2 lacked, and the failover that followed the call-off chose db2. Through `watch`,
  the command printed just what it prints for a clean switchover.
- **A `switchover` that's stopped while it repoints isn't finished by running it again.** The second
  run exits with 0 and runs no command, so the new primary has no copy until `watch` runs.
- **While the state can't be saved, a former primary that comes back isn't shut out again,** though
  the saved state already has it as shut out. Two servers then accept writes.
- **A successor that never finishes applying its records holds up the failover for good,** even
  once another copy has applied them all. Nobody accepts writes.
- **A steward that starts on a failover whose shut-out wasn't confirmed has no patience.** With
  `--patience 1h`, it shut db1 out on its first poll. It doesn't ask how old that state is.
