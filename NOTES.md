# Notes

## Open questions about the spec
None.

## Rules that must always hold
1. No copy is promoted until the old primary is confirmed shut out.
2. A copy that trails the last known position by more than the allowed number of records is never
   chosen.
3. An interrupted failover or switchover resumes with the same successor, though its era may rise.
4. A server whose history has diverged is never promoted or repointed, and I'm told about it.
5. A primary that is set aside, has just said that it accepts writes, or can still be reached by a
   copy, is never shut out for the first time. Only a switchover may shut out one that a copy can
   reach, once the successor has all its records.
6. Of the copies that answer and aren't on the `--never-promote` list, one with the most records
   succeeds, and it has applied them all when it's promoted.
7. Only a person can make a primary of a server that lacks more of the known records than I allow.
8. A switchover loses no record, even if it's interrupted.
9. The steward never resumes writes on a server that's confirmed shut out, or beside another that
   may be accepting writes.
10. A steward never promotes a server that's on its `--never-promote` list.
11. Silence never frees writes that the steward was holding back for lost records or another writer.
12. A former primary seen writing over lost records is never repointed or promoted until it rejoins.

## Other rules that a user would notice
- The steward knows no particular database. It reaches every server through the operator's driver.
- With no saved state, the primary is the only server that accepts writes, even if a copy shows a
  later era. Until there's exactly one, the steward does nothing.
- The primary is lost if it's silent or says that it's a copy. A failover begins once the copies
  have agreed in every poll for `--patience`, and only if some fit copy may be promoted.
- More than half of the copies in service have to agree, and no copy may still be in contact.
- A copy is in service unless it's set aside or shut out. Only one that follows the primary can
  agree.
- A failover is called off if its grounds go away before the shut-out is confirmed.
- While the primary is set aside, whether it answers or not, no failover begins, and one whose
  shut-out isn't yet confirmed is called off. The only waiting line then says that a person has to
  adopt a server. A failover whose shut-out is confirmed goes on.
- The successor is chosen after the shut-out, from the copies that answer. If the best of them is
  missing records and another is silent, the choice waits for up to `--patience`.
- A copy that's never to be promoted still has a vote, and its records count toward the last known
  position. It's waited for as any silent copy is, since it may show that the best trails too far.
- A successor on the `--never-promote` list whose promotion has already worked becomes the primary.
- `status` prints that list only if it knows of a primary.
- A tie goes to the later era, then to the copy that has applied more, and then to the first listed.
- The successor's era is higher than any that another server has shown, or that an earlier failover
  was given. If a person uses that number before the promotion, the successor gets a higher one.
- A promotion that stops halfway, with a copy in an empty new era, is run again. If the successor
  accepts writes in the old era, it's set aside, and the failover waits for a person.
- A successor that accepts writes in its new era becomes the primary only if it lacks no more than
  `--max-lag` of the records known before that poll. Those of its new era don't count. Otherwise
  it's set aside as a second primary, stays the successor and can be adopted, and the copies are
  still judged by the known history. While it answers so, the waiting line says that it trails,
  even if there's another second primary. If it's promoted again, it gets a higher era.
- The successor catches up with the records that it has received, and fetches none from other
  copies. That has no time limit. One that turns out to trail too far holds up the failover.
- If the successor dies, the steward waits and reports, since a promotion that got no answer may
  have worked. Only a person can name another primary.
- Just before a promotion, the old primary is shut out again, and so is each earlier one that the
  steward shut out, unless it answers as a copy. All have to be confirmed, so take a server that's gone for good off the
  list. No other silent server is shut out. If the successor's answer has changed by then, the
  promotion waits for the next poll.
- A shut-out server that has since said that it accepts writes may still be doing so, until another
  shut-out is confirmed, or it answers as a copy, is adopted or leaves the list. Meanwhile, even if
  it's silent, the shut-out is tried in each round that can save, no writes are resumed, no switchover begins, and
  nobody is chosen or promoted.
- A shut-out server rejoins once it answers as a copy in the present era. If a failover shut it out,
  it's never repointed. If a switchover did, even one that was then given up, it's repointed as any
  sound copy is.
- Any other second primary is set aside, and not shut out. No failover goes ahead until it answers
  as a copy, is adopted or is taken off the list.
- A server that took writes in the primary's own era rejoins once it's a copy again, and can then be
  promoted.
- A copy that shows a later era than the primary has counts as diverged. A diverged copy's records
  don't count toward the last known position.
- A diverged copy rejoins once its history fits again, unless it was already a suspect. A primary
  that has lost records stays set aside while it's the primary, unless it's adopted.
- A suspect is a server whose records may be wrong though its numbers fit: a primary that is or was
  set aside, a second primary, a shut-out server that's seen accepting writes short of the position
  at which the era that it shows ended, or a copy in contact with a suspect, even through other
  copies. It's set aside until it answers as a copy in the era of a sound primary. A suspect copy's
  records still count toward the last known position. If no fit copy is left, the steward waits for
  a person. A shut-out suspect holds up no failover once it's shut out again.
- `adopt` refuses a server whose era is before the present primary's or known to be another's, or
  the present primary if it has lost records in its era, and says which era to give it. Until a failover ends, its old
  primary is still the present one, and can be taken back as it is if it lost nothing.
- Adopting a suspect makes suspects of all the other servers, unless it's set aside as a second
  primary or as a diverged copy.
- Every sound copy is pointed straight at the primary, so a chain of copies isn't kept. Nobody is
  repointed during a failover or a switchover that's going ahead, or to a primary that is set aside,
  says that it's a copy, or is silent while there's a second one.
- A switchover runs `stop-writes` in each round in which the primary says that it accepts writes.
  If the primary says so again before it's shut out, or more records turn up, the wait starts over,
  with what's left of the patience.
- Before each `stop-writes`, every earlier primary that the steward shut out is shut out again,
  unless it answers as a copy.
  That doesn't use up the patience. If any fails, the switchover is called off, and names the first.
- A switchover's shut-out that wasn't confirmed is run again even if the primary is silent, since it
  may have worked. That's not done while a copy is in contact with it, or if the successor has since
  answered without all the records applied. While the primary answers, so must the successor.
- A stopped primary that answers without all the known records, as after a restore, isn't shut out
  by the switchover. Once it has answered lacking more than `--max-lag`, its writes stay stopped and
  the waiting line stays the same until it answers with enough, even if the steward restarts with a
  higher `--max-lag`. It can still be failed over.
- Once a switchover has begun, one to its old primary is refused as under way, even if that still
  accepts writes.
- No failover begins until a switchover has been called off, and its patience starts then. If that
  failover is called off too, the steward goes back to resuming writes.
- `switchover` joins a switchover to the same server that's being called off, unless a failover has
  begun.
- If the watching steward stops while `switchover` is waiting, the command takes over its work, and
  goes by its own `--never-promote` list from then on.
- A switchover has begun once that's saved. From then on, stopping the command doesn't call it off.
- While the state can't be saved, the steward keeps polling and runs no other command.
- It refuses to start on a state that's damaged or contradicts itself, or if its primary or
  successor isn't listed. The server of a switchover that's being called off needn't be.
- One steward at a time may use a state folder. Stewards with different folders know nothing of each
  other, so run only one for a cluster.
- At most 64 of the driver's commands run at once, and the next poll waits for them all.
