# Notes

## Open questions about the spec
- **Which database?** The spec names none. The steward reaches every server through one program of
  the operator's, the driver.
- **How many copies have to agree that the primary is lost?** More than half of those in service,
  and no copy may still be in contact. So with two copies, one of which is down, there is no
  failover until that one is back or is taken off the list.
- **What if the successor dies for good?** The spec says that a failover resumes with the same
  successor, and a promotion that got no answer may have worked. So the steward waits and reports,
  and only a person can name another primary.
- **What does the best copy catch up with?** With the records that it has received but not yet
  applied. It doesn't fetch records from other copies.
- **What about a copy that goes on following a primary that has lost records?** Its numbers can't
  show whether its records are the true ones, so it's set aside. If that leaves no fit copy, the
  steward waits for a person.

## Rules that must always hold
1. No copy is promoted until the old primary is confirmed shut out.
2. A copy that trails the last known position by more than the allowed number of records is never
   chosen.
3. An interrupted failover resumes with the same successor.
4. A server whose history has diverged is never promoted or repointed, and I'm told about it.
5. A primary that is working, or that a copy can still reach, is never shut out.
6. Of the copies that answer, the one with the most records succeeds, and it has applied them all
   when it's promoted.

## Other rules that a user would notice
- With no saved state, the primary is the only server that accepts writes. Until there's exactly
  one, the steward does nothing.
- The primary is lost if it's silent, says that it's a copy, or has been set aside. A failover begins
  once the copies have agreed in every poll for `--patience`, and only if some copy is fit.
- A copy is in service unless it's set aside or shut out. Only one that follows the primary can agree.
- A failover is called off if its grounds go away before the shut-out is confirmed.
- The successor is chosen after the shut-out, from the copies that answer. If the best of them is
  missing records and another is silent, the choice waits for up to `--patience`.
- A tie goes to the later era, then to the copy that has applied more, and then to the first listed.
- The successor's era is higher than any that a server has shown, or that an earlier failover was
  given. If a person uses that number before the promotion, the successor gets a higher one.
- A promotion that stops halfway, with a copy in the new era or a primary in the old one, sets the
  successor aside. The failover then waits for a person to finish or undo it.
- Catching up has no time limit. A successor that turns out to trail too far holds up the failover.
- Just before a promotion, the old primary is shut out again, and so is each earlier one that doesn't
  answer as a copy. All have to be confirmed, so take a server that's gone for good off the list.
- A server that was shut out is shut out again whenever it says that it accepts writes. It's never
  repointed, and rejoins once it answers as a copy in the present era.
- Any other second primary is set aside, and not shut out. No failover goes ahead until it answers
  as a copy, is adopted or is taken off the list.
- A diverged copy rejoins once its history fits again. A primary that has lost records stays set
  aside until it's replaced or adopted. Give it a new era before you adopt it.
- A copy that's in contact with the primary while that is set aside is set aside too, since its
  records may be the wrong ones. They still count toward the last known position. It rejoins once
  the primary has been replaced or adopted, and it answers in the present era.
- Every sound copy is pointed straight at the primary, so a chain of copies isn't kept. Nobody is
  repointed during a failover, or to a primary that is set aside, says that it's a copy, or is
  silent while there's a second one.
- While the state can't be saved, the steward keeps polling and runs no other command.
- It refuses to start on a state that's damaged or contradicts itself, or if its primary or
  successor isn't listed.
- One steward at a time may use a state folder. Stewards with different folders know nothing of each
  other, so run only one for a cluster.
- At most 64 of the driver's commands run at once, and the next poll waits for them all.
