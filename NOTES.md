# Notes

## Open questions about the spec
- **Which database?** The spec names none. The steward reaches every server through one program of
  the operator's, the driver.
- **How many copies have to agree that the primary is lost?** More than half of those in service,
  and no copy may still be in contact. So with two copies, one of which is down, there is no
  failover until that one is back or is taken off the list.
- **What if the successor dies for good?** The spec says that a failover resumes with the same
  successor, and a promotion that got no answer may have worked. So the steward waits and reports,
  and only a person can name another primary.
- **What does the best copy catch up with?** With the records that it has received but not yet
  applied. It doesn't fetch records from other copies.

## Rules that must always hold
1. No copy is promoted until the old primary is confirmed shut out.
2. A copy that trails the last known position by more than the allowed number of records is never
   chosen.
3. An interrupted failover resumes with the same successor.
4. A server whose history has diverged is never promoted or repointed, and I'm told about it.
5. A primary that is working, or that a copy can still reach, is never shut out.
6. The successor is the copy with the most records, and has applied them all when it's promoted.
