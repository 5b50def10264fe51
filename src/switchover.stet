// When a switchover may begin, when it may shut the primary out, and when it's called off.
import json { Json }
import ./cluster { Cluster, Setback, Switchover }
import ./failover { Obstacle }
import ./policy { Policy }
import ./poll { Name, Poll }

pub type Refusal =
  | unknown_server  // No --server option names it.
  | under_way
  | primary_not_working
  | other_writer
  | unfit
  | never_promote

// A command and the steward that replies to it may be different builds, so these spellings stay.
pub Refusal is Json {
  unknown_server as "unlisted"
  never_promote as "barred"
}

pub spec fn has_other_writer(cluster: Cluster, poll: Poll) -> Bool {
  failover.knows_of_second_primary(cluster)
    or not cluster.former.revived.is_empty()
    or any server in poll.writers() { server != cluster.primary }
}

// Whether the primary has just answered as a copy with every known record, and the successor as a
// sound one that has applied them all.
pub spec fn is_drained(successor: Name, cluster: Cluster, poll: Poll) -> Bool {
  poll.history_as_copy(cluster.primary) is some(history)
    and history.position >= cluster.known.position
    and has_every_record(successor, cluster, poll)
}

pub spec fn has_every_record(server: Name, cluster: Cluster, poll: Poll) -> Bool {
  any each in poll.copies() {
    each.server == server
      and failover.is_fit(each, cluster, poll, allowed_lag: 0)
      and each.replica.applied == each.replica.history.position
  }
}

// Why a new switchover to this server can't begin.
pub fn refusal(server: Name, cluster: Cluster, poll: Poll, policy: Policy) -> Refusal? {
  claim (result is none)
    == (cluster.phase is :watching
      and cluster.switchover is none
      and poll.writers().has(cluster.primary)
      and not cluster.set_aside.has(cluster.primary)
      and not has_other_writer(cluster, poll)
      and cluster.is_in_service(server)
      and not policy.never_promote.has(server)
      and any each in poll.copies() {
        each.server == server
          and each.replica.in_contact
          and each.replica.source == cluster.primary
          and not each.replica.history.has_diverged_from(cluster.known)
      })

  if cluster.is_changing_primary() { return :under_way }
  if not cluster.is_primary_working(poll) { return :primary_not_working }
  if cluster.may_have_other_writer(poll) { return :other_writer }
  is_fit = cluster.sound_copies(poll)
    .any(each => each.server == server and each.replica.is_in_contact_with(cluster.primary))
  if not is_fit { return :unfit }
  if policy.never_promote.has(server) { :never_promote } else { none }
}

pub fn setback(
  successor: Name,
  cluster: Cluster,
  poll: Poll,
  policy: Policy,
  has_waited: Bool,
) -> Setback? {
  if cluster.may_have_other_writer(poll) { return :other_writer }
  if cluster.set_aside.has(cluster.primary) { return :primary_set_aside }
  if cluster.set_aside.has(successor) { return :successor_set_aside }
  if policy.never_promote.has(successor) { return :never_promote_successor }
  if has_waited { :out_of_patience } else { none }
}

// Why the primary, which doesn't say that it accepts writes, can't be shut out yet.
pub fn obstacle_to_shutting_out(switching: Switchover, cluster: Cluster, poll: Poll) -> Obstacle? {
  claim if result is none and not is_drained(switching.server, cluster, poll) {
    switching.step == :drained(cluster.known.position)
      and not poll.is_copy(cluster.primary)
      and not failover.is_primary_feeding(cluster, poll)
  }

  if poll.history_as_copy(cluster.primary) is some(history) {
    if history.position < cluster.known.position { return :primary_trails }
  } else {
    if cluster.is_primary_short { return :primary_trails }
    if not may_have_been_shut_out(switching, cluster, poll) { return :primary_silent }

    // The successor had every record then. Calling off now could leave a few of them behind.
    if not poll.is_copy(switching.server) { return none }
  }

  if failover.next_era(cluster) is none { return :no_era_left }
  failover.obstacle_to_taking_over(switching.server, cluster, poll, allowed_lag: 0)
}

// Whether a shut-out was begun, and there's no sign that the primary has been active since.
fn may_have_been_shut_out(switching: Switchover, cluster: Cluster, poll: Poll) -> Bool {
  switching.step == :drained(cluster.known.position)
    and poll.copy_in_contact_with(cluster.primary) is none
}

// Why the primary's writes can't be resumed.
pub fn obstacle_to_resuming(cluster: Cluster, poll: Poll) -> Obstacle? {
  if cluster.set_aside.has(cluster.primary) { return :primary_set_aside }
  if cluster.may_have_other_writer(poll) { return :other_writer }

  // Only a person may make a primary of a server that has lost records.
  if cluster.is_primary_short { :primary_trails } else { none }
}
