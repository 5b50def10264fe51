# Notes

## Open questions about the spec
- **Which database?** The spec names none. The steward reaches every server through one program of
  the operator's, the driver.
- **How many copies have to agree that the primary is lost?** More than half of those in service,
  and no copy may still be in contact. So with two copies, one of which is down, there is no
  failover until that one is back or is taken off the list.
- **What if the successor dies for good?** The spec says that a failover resumes with the same
  successor, and a promotion that got no answer may have worked. So the steward waits and reports,
  and only a person can name another primary.
- **What does the best copy catch up with?** With the records that it has received but not yet
  applied. It doesn't fetch records from other copies.
- **What about a copy that goes on following a primary that has lost records?** Its numbers can't
  show whether its records are the true ones, so it's set aside. If that leaves no fit copy, the
  steward waits for a person.
- **And one that's never seen in contact with it, but gains records?** It's trusted, since they may
  be true ones, and so it can be promoted with the wrong ones. The alternative is to wait for a
  person whenever a primary has lost records.
- **Is one copy's word enough against a working primary?** Today it is. A server that's further on
  in the same era, even one from another cluster, makes the primary seem to have lost records. The
  primary can then be shut out, and that server promoted. The alternative is never to shut out a
  primary that accepts writes, which leaves a wiped one running until a person comes.
- **What about a server that was seen to take writes in the primary's own era?** It rejoins once it's
  a copy again, since it looks the same as one that was rebuilt, and it can be promoted. The
  alternative is to keep it aside until a person clears it.
- **What if a copy shows a later era than the primary has?** It counts as diverged, so its records
  don't count toward `--max-lag`, and on a first start a stale primary is believed over it. The
  alternative is to wait for a person.
- **What if the successor has lost records by the time it accepts writes?** It becomes the primary,
  and the copies that have them are set aside. The alternative is to wait for a person.
- **Must every silent server be shut out before a promotion?** Only former primaries are, so a copy
  that a person promoted out of sight would be a second primary.

## Rules that must always hold
1. No copy is promoted until the old primary is confirmed shut out.
2. A copy that trails the last known position by more than the allowed number of records is never
   chosen.
3. An interrupted failover resumes with the same successor.
4. A server whose history has diverged is never promoted or repointed, and I'm told about it.
5. A primary that is working, or that a copy can still reach, is never shut out.
6. Of the copies that answer, the one with the most records succeeds, and it has applied them all
   when it's promoted.

## Other rules that a user would notice
- With no saved state, the primary is the only server that accepts writes. Until there's exactly
  one, the steward does nothing.
- The primary is lost if it's silent, says that it's a copy, or has been set aside. A failover begins
  once the copies have agreed in every poll for `--patience`, and only if some copy is fit.
- A copy is in service unless it's set aside or shut out. Only one that follows the primary can agree.
- A failover is called off if its grounds go away before the shut-out is confirmed.
- The successor is chosen after the shut-out, from the copies that answer. If the best of them is
  missing records and another is silent, the choice waits for up to `--patience`.
- A tie goes to the later era, then to the copy that has applied more, and then to the first listed.
- The successor's era is higher than any that another server has shown, or that an earlier failover
  was given. If a person uses that number before the promotion, the successor gets a higher one.
- A promotion that stops halfway, with a copy in an empty new era, is run again. If the successor
  accepts writes in the old era, it's set aside, and the failover waits for a person.
- Catching up has no time limit. A successor that turns out to trail too far holds up the failover.
- Just before a promotion, the old primary is shut out again, and so is each earlier one that doesn't
  answer as a copy. All have to be confirmed, so take a server that's gone for good off the list.
  If the successor's answer has changed by then, the promotion waits for the next poll.
- A server that was shut out is shut out again whenever it says that it accepts writes. It's never
  repointed, and rejoins once it answers as a copy in the present era.
- Any other second primary is set aside, and not shut out. No failover goes ahead until it answers
  as a copy, is adopted or is taken off the list.
- A diverged copy rejoins once its history fits again. A primary that has lost records stays set
  aside while it's the primary, unless it's adopted.
- A suspect is a server whose records may be wrong though its numbers fit: a primary that is or was
  set aside, a second primary, or a copy in contact with a suspect, even through other copies. It's
  set aside until it answers as a copy in the era of a sound primary. A suspect copy's records still
  count toward the last known position.
- `adopt` refuses a server whose era is known to be another's, or that has lost records in its era,
  and says which era to give it. An earlier primary that lost nothing can be taken back as it is.
- Adopting a suspect, other than a second primary, makes suspects of all the other servers.
- Every sound copy is pointed straight at the primary, so a chain of copies isn't kept. Nobody is
  repointed during a failover, or to a primary that is set aside, says that it's a copy, or is
  silent while there's a second one.
- While the state can't be saved, the steward keeps polling and runs no other command.
- It refuses to start on a state that's damaged or contradicts itself, or if its primary or
  successor isn't listed.
- One steward at a time may use a state folder. Stewards with different folders know nothing of each
  other, so run only one for a cluster.
- At most 64 of the driver's commands run at once, and the next poll waits for them all.
