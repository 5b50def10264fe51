// When a switchover may begin, when it may shut the primary out, and when it's called off.
import ./cluster { Cluster, Setback, Switchover }
import ./failover { Obstacle }
import ./history { Lag }
import ./poll { Name, Poll }

pub type Refusal = unlisted | under_way | primary_not_working | other_writer | unfit

// Why a new switchover to this server can't begin.
pub fn refusal(server: Name, cluster: Cluster, poll: Poll) -> Refusal? {
  if cluster.is_changing_primary() { return :under_way }
  if not cluster.is_primary_working(poll) { return :primary_not_working }
  if cluster.may_have_other_writer(poll) { return :other_writer }
  is_fit = cluster.sound_copies(poll)
    .any(each => each.server == server and each.replica.is_in_contact_with(cluster.primary))
  if is_fit { none } else { :unfit }
}

pub fn setback(successor: Name, cluster: Cluster, poll: Poll, has_waited: Bool) -> Setback? {
  if cluster.may_have_other_writer(poll) { return :other_writer }
  if cluster.set_aside.has(cluster.primary) { return :primary_set_aside }
  if cluster.set_aside.has(successor) { return :successor_set_aside }
  if has_waited { :out_of_patience } else { none }
}

// Why the primary, which doesn't say that it accepts writes, can't be shut out yet.
pub fn obstacle_to_shutting_out(switching: Switchover, cluster: Cluster, poll: Poll) -> Obstacle? {
  if poll.history_as_copy(cluster.primary) is some(history) {
    if history.position < cluster.known.position { return :primary_trails }
  } else {
    if not may_have_been_shut_out(switching, cluster, poll) { return :primary_silent }

    // The successor had every record then. Calling off now could leave a few of them behind.
    if not poll.is_copy(switching.server) { return none }
  }

  if failover.next_era(cluster) is none { return :no_era_left }
  failover.obstacle_to_taking_over(switching.server, cluster, poll, max_lag: 0)
}

// Whether a shut-out was begun, and there's no sign that the primary has been active since.
fn may_have_been_shut_out(switching: Switchover, cluster: Cluster, poll: Poll) -> Bool {
  switching.step == :drained(cluster.known.position)
    and poll.copy_in_contact_with(cluster.primary) is none
}

// Why the primary's writes can't be resumed.
pub fn obstacle_to_resuming(cluster: Cluster, poll: Poll, max_lag: Lag) -> Obstacle? {
  if cluster.set_aside.has(cluster.primary) { return :primary_set_aside }
  if cluster.may_have_other_writer(poll) { return :second_primary }

  // Only a person may make a primary of a server that has lost records.
  history = try poll.history_as_copy(cluster.primary)
  if cluster.known.position - history.position > max_lag { :primary_trails } else { none }
}
