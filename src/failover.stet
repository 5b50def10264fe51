// When a failover may begin, who succeeds the primary, and when that copy may be promoted.
import ./cluster { Cluster, Successor }
import ./history { EraNumber, Lag }
import ./policy { Policy }
import ./poll { Name, Poll, Report, Standby }

// Why a failover or a switchover can't begin, or can't go on.
pub type Obstacle =
  | primary_set_aside
  | copy_in_contact(Name)
  | too_few_witnesses(agree: Int, needed: Int)
  | other_writer  // a second primary, or a former one that has come back
  | no_fit_copy
  | only_never_promote_copies  // There are fit copies, but --never-promote names them all.
  | too_soon
  | still_active(Name)  // It was shut out, but it may be accepting writes, or feeds a copy.
  | silent_copy(Name)
  | no_era_left
  | never_promote_successor
  | successor_unavailable
  | successor_trails
  | catching_up
  | primary_silent  // in a switchover, as is the next
  | primary_trails

pub fn is_primary_lost(cluster: Cluster, poll: Poll) -> Bool {
  not cluster.is_primary_working(poll) and doubt_about_failure(cluster, poll) is none
}

// Whether this report is from a copy in service, even a silent one.
pub spec fn has_vote(report: Report, cluster: Cluster) -> Bool {
  report.server != cluster.primary
    and not cluster.set_aside.has(report.server)
    and not cluster.former.shut_out.has(report.server)
}

// Whether it's from one that is sound, follows the primary, and says that it has lost contact.
pub spec fn is_witness(report: Report, cluster: Cluster) -> Bool {
  has_vote(report, cluster)
    and report.answer is :answered(:replica(replica))
    and replica.source == cluster.primary
    and not replica.in_contact
    and not cluster.has_diverged(report.server, replica.history)
}

pub spec fn most_have_lost_primary(cluster: Cluster, poll: Poll) -> Bool {
  2 * poll.reports.count(report => is_witness(report, cluster))
    > poll.reports.count(report => has_vote(report, cluster))
}

// Whether any server says that it's a copy in contact with the primary.
pub spec fn is_primary_feeding(cluster: Cluster, poll: Poll) -> Bool {
  any each in poll.copies() {
    each.replica.in_contact and each.replica.source == cluster.primary
  }
}

pub spec fn knows_of_second_primary(cluster: Cluster) -> Bool {
  any _, fault in cluster.set_aside { fault is :suspect(:second_primary) }
}

// What's wrong with the case against a primary that the steward has lost. It may only be the
// steward that's cut off, so the copies have to have lost it too.
pub fn doubt_about_failure(cluster: Cluster, poll: Poll) -> Obstacle? {
  claim (result is none)
    == (not cluster.set_aside.has(cluster.primary)
      and most_have_lost_primary(cluster, poll)
      and not is_primary_feeding(cluster, poll))
  claim (result == :primary_set_aside) == cluster.set_aside.has(cluster.primary)

  // The numbers can't show whether it's the primary or a copy that has the wrong records.
  if cluster.set_aside.has(cluster.primary) { return :primary_set_aside }
  if poll.copy_in_contact_with(cluster.primary) is some(server) { return :copy_in_contact(server) }

  // A copy that follows someone else knows nothing about the primary.
  agree = poll.reports.count(report => {
    report.answer is :answered(:replica(replica))
      and cluster.is_sound(report.server, replica)
      and replica.follows(cluster.primary)
  })

  needed = poll.reports.count(report => cluster.is_in_service(report.server)) / 2 + 1
  prove every report in poll.reports {
    if report.answer is :answered(:replica(replica)) {
      not (replica.in_contact and replica.source == cluster.primary)
    }
  }

  prove agree == poll.reports.count(report => is_witness(report, cluster))
  prove needed == poll.reports.count(report => has_vote(report, cluster)) / 2 + 1
  if agree < needed { :too_few_witnesses(agree, needed) } else { none }
}

// Shutting the primary out does only harm if nobody could then be promoted.
pub fn obstacle_to_replacing(cluster: Cluster, poll: Poll, policy: Policy) -> Obstacle? {
  if cluster.has_second_primary() { return :other_writer }
  if best_copy(cluster, poll, policy) is none { return why_no_candidate(cluster, poll, policy) }

  if next_era(cluster) is none { :no_era_left } else { none }
}

// This is for when `best_copy` has found none.
pub fn why_no_candidate(cluster: Cluster, poll: Poll, policy: Policy) -> Obstacle {
  claim result is :only_never_promote_copies | :no_fit_copy
  claim (result is :only_never_promote_copies)
    == any each in poll.copies() { is_fit(each, cluster, poll, policy.max_lag) }

  is_any_fit = best_copy(cluster, poll, Policy { ..policy, never_promote: [] }) is not none
  if is_any_fit { :only_never_promote_copies } else { :no_fit_copy }
}

// A number that no server has used, so that the new history can't be mistaken for another.
pub fn next_era(cluster: Cluster) -> EraNumber? { try cluster.newest_era.checked_add(1) }

// Whether this is what a copy has just said, and it shows that the copy could succeed the primary.
pub spec fn is_fit(standby: Standby, cluster: Cluster, poll: Poll, allowed_lag: Int) -> Bool {
  poll.copies().has(standby)
    and standby.server != cluster.primary
    and not cluster.set_aside.has(standby.server)
    and not cluster.former.shut_out.has(standby.server)
    and not cluster.has_diverged(standby.server, standby.replica.history)
    and standby.replica.history.position + allowed_lag >= cluster.known.position
}

// Whether it's fit, and may be promoted.
pub spec fn is_candidate(standby: Standby, cluster: Cluster, poll: Poll, policy: Policy) -> Bool {
  is_fit(standby, cluster, poll, policy.max_lag) and not policy.never_promote.has(standby.server)
}

// Of the sound copies that may be promoted, the one with the most records, unless it trails too
// far. A tie goes to the later era, then to the one that has applied more, and then to the first in
// the order of --server.
pub fn best_copy(cluster: Cluster, poll: Poll, policy: Policy) -> Standby? {
  claim if result is some(best) { is_candidate(best, cluster, poll, policy) }
  claim every other in poll.copies() {
    if is_candidate(other, cluster, poll, policy) {
      result is some(best) and best.replica.history.position >= other.replica.history.position
    }
  }

  allowed = cluster.sound_copies(poll).filter(each => not policy.never_promote.has(each.server))
  best = try allowed.max_by(each => {
    (each.replica.history.position, each.replica.history.era(), each.replica.applied)
  })

  if trails_too_far(best, cluster, policy.max_lag) { none } else { best }
}

// A copy that didn't answer, if the best of those that did is missing records that it might have.
pub fn copy_worth_waiting_for(best: Standby, cluster: Cluster, poll: Poll) -> Name? {
  if best.replica.history.position >= cluster.known.position { return none }
  poll.reports.first_where(
    report => report.answer is :silent(_) and cluster.is_in_service(report.server)
  )?.server
}

// This is asked afresh before each attempt, since a server that was silent when the successor was
// chosen may have shown more records since.
pub fn obstacle_to_promoting(
  successor: Successor,
  cluster: Cluster,
  poll: Poll,
  policy: Policy,
) -> Obstacle? {
  // If it has been promoted and the failover hasn't ended, then it lacks too many records.
  if successor.history_if_promoted(poll) is not none { return :successor_trails }
  if cluster.has_second_primary() or not poll.writers().is_empty() { return :other_writer }

  // It was chosen under other options. It can't be replaced, since its promotion may have begun.
  if policy.never_promote.has(successor.server) { return :never_promote_successor }
  obstacle_to_taking_over(successor.server, cluster, poll, cluster.allowed_lag(policy.max_lag))
}

// Returns none if this server is a sound copy with enough of the records, and has applied them.
pub fn obstacle_to_taking_over(
  server: Name,
  cluster: Cluster,
  poll: Poll,
  allowed_lag: Lag,
) -> Obstacle? {
  claim if result is none {
    any each in poll.copies() {
      each.server == server
        and is_fit(each, cluster, poll, allowed_lag)
        and each.replica.applied == each.replica.history.position
    }
  }

  claim every each in poll.copies() {
    if poll.has_each_once()
        and each.server == server
        and is_fit(each, cluster, poll, allowed_lag)
        and each.replica.applied == each.replica.history.position {
      result is none
    }
  }

  standby = cluster.sound_copies(poll).first_where(each => each.server == server)
    else return :successor_unavailable

  if trails_too_far(standby, cluster, allowed_lag) { return :successor_trails }
  if standby.replica.applied < standby.replica.history.position { :catching_up } else { none }
}

fn trails_too_far(standby: Standby, cluster: Cluster, allowed_lag: Lag) -> Bool {
  cluster.known.position - standby.replica.history.position > allowed_lag
}
