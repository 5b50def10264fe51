// A person's request for a switchover, and what has come of it. Nothing here touches the outside
// world.
import json { Json }
import ./cluster { Cluster, Setback }
import ./policy { Policy }
import ./poll { Name, Poll }
import ./switchover { Refusal }

pub data Request is Json {
  server: Name,
  id: Text? = none,  // in the mailbox, unless the command is its own steward
  progress: Progress = :asked,
}

pub type Progress =
  | asked
  | begun(Setback?)  // It keeps the reason for a call-off, which the cluster forgets.
  | ended(Ending)

pub type Ending = switched(Cluster) | refused(Refusal) | called_off(Setback?)

// The requests for which a switchover may begin. There are none until each earlier one has been
// reported, or its ending could be missed.
pub fn wanted(requests: [Request]) -> List<Request> {
  if requests.any(request => request.progress is :begun(_)) { return [] }
  requests.filter(request => request.progress is :asked)
}

// The cluster has to have observed this poll. It's none if no primary is known.
pub fn Request.advance(edit self, cluster: Cluster?, poll: Poll, policy: Policy) {
  // Success is reported only when the server is the working primary, and no change is under way.
  claim if old @progress is not :ended(_) and @progress is :ended(:switched(now)) {
    now.primary == @server and not now.is_changing_primary() and now.is_primary_working(poll)
  }

  // One that has begun isn't refused, and ends just when some primary is working.
  claim if old @progress is :begun(_) and cluster is some(now) {
    if now.is_changing_primary() or not now.is_primary_working(poll) {
      @progress is :begun(_)
    } else if now.primary == @server {
      @progress is :ended(:switched(_))
    } else {
      @progress is :ended(:called_off(_))
    }
  }

  @progress = match @progress {
    :asked => answer(@server, cluster, poll, policy)
    :begun(setback) => follow(@server, setback, cluster else return, poll)
    :ended(_) => return
  }
}

// Ends the request if this poll shows that it needs nothing of a steward. `saved` hasn't observed
// it.
pub fn Request.answer_at_once(edit self, saved: Cluster?, poll: Poll, policy: Policy) {
  if @progress is not :asked { return }
  var cluster = saved else Cluster.discover(poll) else return @advance(none, poll, policy)

  // If only the last save of an interrupted switchover is missing, the copies still need
  // repointing.
  if cluster.is_switching_over() and cluster.successor() == @server {
    @progress = :begun(none)
    return
  }

  cluster.observe(poll, policy.max_lag)
  @advance(cluster, poll, policy)
}

fn answer(server: Name, known: Cluster?, poll: Poll, policy: Policy) -> Progress {
  if not poll.has(server) { return :ended(:refused(:unknown_server)) }
  var cluster = known else return :ended(:refused(:primary_not_working))
  if cluster.switchover?.server == server and cluster.phase is not :shutting_out {
    return :begun(cluster.setback())
  }

  // The grounds for a failover are gone once the primary is working.
  if server == cluster.primary
      and cluster.phase is :shutting_out
      and cluster.is_primary_working(poll) {
    cluster.call_off_failover()
  }

  if server == cluster.primary and is_settled(cluster, poll) { return :ended(:switched(cluster)) }
  if switchover.refusal(server, cluster, poll, policy) is some(refusal) {
    :ended(:refused(refusal))
  } else {
    :asked
  }
}

fn follow(server: Name, setback: Setback?, cluster: Cluster, poll: Poll) -> Progress {
  if not is_settled(cluster, poll) { return :begun(setback else cluster.setback()) }
  :ended(if cluster.primary == server { :switched(cluster) } else { :called_off(setback) })
}

fn is_settled(cluster: Cluster, poll: Poll) -> Bool {
  not cluster.is_changing_primary() and cluster.is_primary_working(poll)
}
