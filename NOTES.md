# Notes

## Open questions about the spec
None.

## Rules that must always hold
1. No copy is promoted until the old primary is confirmed shut out.
2. A copy that trails the last known position by more than the allowed number of records is never
   chosen.
3. An interrupted failover or switchover goes on with the same successor, though its era may rise.
4. A server whose history has diverged is never promoted or repointed, and I'm told about it.
5. A primary that is set aside, has just said that it accepts writes, or can still be reached by a
   copy, is never shut out for the first time. Only a switchover may shut out one that a copy can
   reach, once the successor has all its records.
6. Of the copies that answer and that `--never-promote` doesn't name, one with the most records
   succeeds, and it has applied them all when it's promoted.
7. Only a person can make a primary of a server that lacks more of the known records than I allow.
8. A switchover loses no record, even if it's interrupted.
9. The steward never resumes writes on a server that's confirmed shut out, or beside another that
   may be accepting writes.
10. A steward never promotes a server that its `--never-promote` names.
11. Silence never frees writes that the steward was holding back for lost records or another writer.
12. A former primary seen writing over lost records is never repointed or promoted until it rejoins.

## Other rules that a user would notice
**Starting**
- With no saved state, the steward does nothing until exactly one server accepts writes, and takes
  that one as the primary.
- It refuses to start if its saved primary or successor isn't one of the servers. The server of a
  switchover that's being called off needn't be.
- One steward at a time may use a state folder. Those with different folders know nothing of each
  other, so run only one for a cluster.
- At most 64 of the driver's commands run at once, and the next poll waits for them all.

**Failing over**
- The primary is lost if it's silent or says that it's a copy. In every poll for `--patience`, no
  copy may be in contact with it, and more than half of those that aren't set aside or shut out have
  to follow it and say that they've lost it.
- A failover is called off if its grounds go away, or the primary is set aside, before the shut-out
  is confirmed. After that it goes on.
- The successor is chosen after the shut-out. If the best copy that answers is missing records and
  another is silent, the choice waits for up to `--patience`. A tie goes to the later era, then to
  the copy that has applied more, and then to the first in the order of `--server`.
- The successor's era is higher than any that another server has shown, or that an earlier failover
  was given, even if a person uses its number before the promotion.
- Just before a promotion the old primary is shut out again, and so is each earlier one that the
  steward shut out, unless it answers as a copy. If the successor's answer has changed by then, or
  it turns out to trail too far, the promotion waits.
- A promotion that stops halfway, with a copy in an empty new era, is run again.
- A successor becomes the primary once it accepts writes in its new era, lacking no more than
  `--max-lag` of the known records, where those of that era don't count. If it accepts writes
  otherwise, it's a second primary. It stays the successor, and gets a higher era if it has used its
  own and is promoted again.

**Repointing**
- Every sound copy is pointed straight at the primary, so a chain of copies isn't kept. Nobody is
  repointed during a failover or a switchover that's going ahead, or to a primary that is set aside,
  says that it's a copy, or is silent while there's a second one.

**Never-promote servers**
- In every other way such a copy is a copy. It has a vote, is waited for if it's silent, and its
  records count as known, so it has diverged if it has more than the copy that's promoted.
- The option isn't saved, and `adopt` ignores it. It may name the primary, or a successor whose
  promotion has already worked, which is then the primary all the same.
- `status` prints these servers only if it knows of a primary.

**Former and second primaries**
- A shut-out server rejoins once it answers as a copy in the present era. Until then it's repointed
  only if a switchover shut it out, even one that was then given up.
- If it says that it accepts writes, it `has to be shut out again`, even after silence or a restart.
  That's tried in each round that can save, until it's confirmed or the server answers as a copy, is
  adopted or is removed from the servers. Meanwhile no writes are resumed, no switchover begins, and
  nobody is chosen or promoted.
- Any other server that accepts writes beside the primary is a second primary. It's set aside, and
  not shut out. No failover goes ahead until it answers as a copy, is adopted or is removed from the
  servers.

**Setting aside**
- A diverged copy's records don't count as known. It rejoins once its history fits again, unless it
  was already a suspect.
- A suspect is a server whose records may be wrong though its numbers fit: a primary that is or was
  set aside, a second primary, a shut-out server that's seen accepting writes short of the position
  at which the era that it shows ended, or a copy in contact with a suspect, even through other
  copies. It's set aside until it answers as a copy in the era of a primary that isn't set aside. A
  suspect copy's records still count as known, and a shut-out suspect holds up no failover once it's
  shut out again.
- The primary stays set aside for as long as it's the primary, unless it's adopted.
- `adopt` refuses a server whose era is known to be another's, or the present primary if it has lost
  records in its era, and says which era to give it. Until a failover ends, its old primary is still
  the present one, and can be taken back as it is if it lost nothing.
- Adopting a suspect makes suspects of all the other servers, unless it's set aside as a second
  primary or as a diverged copy.

**Switching over**
- It needs a working primary, no other server that may be accepting writes, no other change under
  way, and a sound copy in contact with the primary that may be promoted. Otherwise the command says
  which is wrong, and changes nothing. Once one has begun, one to its old primary is under way too.
- A watching steward does the work, by its own options. If there's none, or it stops, the command is
  the steward until it exits, by its own options, and `watch` can't start meanwhile.
- It has begun once that's saved. Stopping the command withdraws it before then, and not after. A
  command for the same server joins it, even while it's being called off, unless a failover has
  begun.
- In each round in which the primary says that it accepts writes, the earlier primaries are shut out
  as before a promotion, which doesn't use up the patience, and then `stop-writes` is run. If the
  primary says so again, or more records turn up, the wait starts over with the patience that's
  left.
- The primary is shut out once it answers as a copy with all the known records, and the successor
  answers with them all applied. An unconfirmed shut-out is run again even if the primary is silent,
  unless a copy is in contact with it or the successor has since answered without them all applied.
- Until that's confirmed, it's also called off if `stop-writes` or a shut-out before it fails,
  either server is set aside, another accepts writes, or the steward's `--never-promote` names the
  successor. If several shut-outs fail, it names the first.
- A failover can begin only after the call-off, and its patience starts then. If that's called off
  too, the steward goes back to resuming writes.
- A stopped primary that has answered lacking more than `--max-lag` of the known records stays
  stopped until it answers with enough, even if the steward restarts with a higher `--max-lag`. It
  can still be failed over.

**Which reason is given for waiting**
- A primary that's set aside comes before any other reason, until it's shut out.
- A successor that accepts writes with too few records is said to trail, even beside a second
  primary.
- If a stopped primary lacked records, that stays the reason while it's silent.
