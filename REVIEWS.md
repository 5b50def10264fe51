# Reviews

## 2027-01-07, at 6fa4190
I ran the built program against demo/driver, with hooks that made single commands fail, hang or
print. The bugs below all use `--interval 50ms --patience 500ms`, and begin with 100 records on
each server and db1 as the primary.

These worked: `--never-promote` with the listed copy ahead, on a saved successor and with wrong
names; odd JSON and extreme options; four `switchover` commands at once, with and without `watch`;
`kill -9` during `stop-writes`; `nohup`; a state that was cut short, empty or behind a link; 300 MB
of driver output; and a failover of 1,000 servers, which took 10 s.

### Bugs, worst first
1. **`watch` and `switchover` delete a person's files from the state folder.**
   - Input: put `request-for-disks.txt`, `reply-to-vendor.eml` and `notes.txt` in the folder that
     `--state` names, and run `watch`.
   - Right: all three stay. The steward didn't write them, and nothing says that the folder has to
     be its alone.
   - Seen: the first two were deleted, with nothing in the log. `switchover db1`, which has nothing
     to do, deletes such a file too. With a folder `request-logs/` that has a file in it, `watch`
     logs `couldn't read the requests`, and `switchover db2` gets no answer until it's stopped.

2. **`adopt` takes back an earlier primary that has lost records, and a diverged copy then passes
   for sound.**
   - Input: `watch --max-lag 20 --never-promote db3`. db1 and db3 reach 120, and the steward sees
     that, while db2 stays at 100. Crash db1, so that db2 is promoted and db3 is set aside. Stop the
     steward, crash db2, and bring db1 back as a primary in era 1 with only 110 records. Run
     `adopt db1`, let db1 write up to 125, and start `watch`.
   - Right: `adopt` refuses, and asks for a new era. NOTES.md says that it refuses a server "that
     has lost records in its era", and db3 shows era 1 at 120 in `adopt`'s own poll. It does refuse
     the same loss if there was no failover in between.
   - Seen: `the primary is db1, in era 1`, and exit 0. db3, whose records 111 to 120 aren't db1's,
     is no longer set aside, and nothing is reported. If it follows db2 at the time, it's repointed
     to db1, against rule 4.

3. **A log that isn't being read stops a failover.**
   - Input: `watch 2> fifo`, with a reader that stays open and stops reading, as a pager or a stuck
     log collector does. Let the pipe fill, and crash db1.
   - Right: the failover goes ahead. README.md says that "a broken log doesn't stop a failover".
   - Seen: no command ran for 30 s, and `status` gave no waiting line. The failover ran once the
     reader read again. With an empty pipe and a `shut-out` that prints 200 KB, it stops just after
     db1 is shut out, with nobody promoted.

4. **A former primary that `adopt` replaced isn't shut out before a promotion.**
   - Input: four servers. Run `watch` and stop it, crash db1, promote db2 by hand in era 2,
     `adopt db2`, and run `watch`. Switch db1 back on, with its `status` still failing. Crash db2.
   - Right: `shut-out db1` comes before the promotion. NOTES.md says so of "each earlier one that
     doesn't answer as a copy", and README.md's Limits say so of silent former primaries.
   - Seen: only db2 was shut out. db3 was promoted, and db1 and db3 both accepted writes.

### For the owner to decide
All but the last are named in README.md or NOTES.md. I tried each, and each can hurt.
- **A switchover can take a healthy cluster down.** If `shut-out` now fails for the primary of an
  earlier failover, the switchover still stops and shuts out the working primary, and only then
  finds out. It can't be called off by then, so nobody accepts writes until a person acts.
- **With the default `--max-lag 0`, a listed copy that's one record ahead blocks the failover,**
  though the other copy is ready.
- **Listing a successor that's already chosen** leaves nobody accepting writes. This is the open
  question in NOTES.md.
- **One hung `repoint` slows every round by `--command-timeout`.** At 5 s, a failover took 10 s in
  place of about one. The default is a minute.
- **Removing the state folder under `watch` defeats the lock.** A `switchover` then ran as a second
  steward. `watch` overwrote its state, and set the new primary and its copy aside.

### What's called proved
In a scratch copy, I made two slips that break a rule, and `stet prove` passed with both. The tests
catch each of them, and README.md now says that they're only tested.
- The last known position ignores a primary that answers as a copy. A switchover can then lose the
  stopped primary's last records.
- After its first save, a steward saves only in rounds that have a command. A restart then forgets
  the last known position, and who was set aside.
