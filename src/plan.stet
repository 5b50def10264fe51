// Decides what to do after each poll. Nothing here touches the outside world.
import ./cluster { Cluster, Successor, Switchover }
import ./failover { Obstacle }
import ./policy { Policy }
import ./poll { Name, Poll }
import ./switchover

part plan/shut_out_rules, plan/successor_rules, plan/switchover_rules, plan/repointing_rules

pub data Plan {
  shut_out: List<Name> = [],
  repoint: List<Name> = [],    // the copies to point at the primary
  promote: Successor? = none,  // only once all of `shut_out` has succeeded
  stop_writes: Bool = false,   // on the primary, and likewise
  resume_writes: Bool = false,
  obstacle: Obstacle? = none,
}

pub fn Plan.has_commands(self) -> Bool {
  not @shut_out.is_empty()
    or not @repoint.is_empty()
    or @promote is not none
    or @stop_writes
    or @resume_writes
}

// Whether the patience is running: for a lost primary to come back, or for a silent copy to answer.
pub fn is_being_patient(cluster: Cluster, poll: Poll) -> Bool {
  match cluster.phase {
    :watching => not cluster.is_switching_over() and failover.is_primary_lost(cluster, poll)
    :choosing => true
    :shutting_out | :promoting(_) => false
  }
}

// Moves the failover on, if there is one. The cluster has to have observed this poll, and has to be
// saved before the plan is carried out. `has_waited` says that the patience has run out,
// which is a switchover's own while that can be called off.
pub fn decide(edit cluster: Cluster, poll: Poll, policy: Policy, has_waited: Bool) -> Plan {
  // It changes nothing that was observed.
  claim cluster.differs_only_in_phase(old cluster)

  // Shutting out (rules 1 and 5 in NOTES.md), in plan/shut_out_rules.stet.
  claim shuts_out_only_primaries(cluster, result)
  claim shuts_out_only_lost_primary(old cluster, cluster, poll, policy, has_waited)
  claim spares_primary_without_successor(cluster, poll, policy, result)
  claim reports_set_aside_primary(cluster, result)
  claim shuts_out_earlier_primaries(cluster, poll, result)
  claim shuts_out_revived_primaries(cluster, result)
  claim shuts_out_when_free(old cluster, cluster, poll, policy, has_waited, result)

  // Choosing and promoting (rules 1, 2, 3, 6 and 10), in plan/successor_rules.stet.
  claim chooses_best_after_shut_out(old cluster, cluster, poll, policy)
  claim keeps_successor(old cluster, cluster, result)
  claim obeys_never_promote(policy, result)
  claim promotes_only_fit_successor(cluster, poll, policy, result)
  claim promotes_beside_no_primary(cluster, poll, result)
  claim promotes_in_unseen_era(cluster, result)
  claim waits_for_second_primary(old cluster, cluster, result)
  claim chooses_when_free(old cluster, cluster, poll, policy, has_waited)
  claim promotes_when_free(old cluster, cluster, poll, policy, has_waited, result)

  // Switching over (rules 3, 8, 9 and 11), in plan/switchover_rules.stet.
  claim keeps_switchover(old cluster, cluster)
  claim stops_writes_just_to_drain(cluster, poll, result)
  claim shuts_out_only_drained_primary(old cluster, cluster, poll, result)
  claim shuts_out_once_drained(cluster, poll, result)
  claim promotes_with_every_record(cluster, poll, result)
  claim calls_off_just_for_setbacks(old cluster, cluster, poll, policy, has_waited)
  claim resumes_writes_just_when_safe(cluster, poll, result)
  claim resumes_no_shut_out_server(cluster, result)

  // Repointing (rules 4 and 12), in plan/repointing_rules.stet.
  claim repoints_only_sound_copies(cluster, poll, result)
  claim repoints_only_to_settled_primary(cluster, result)
  claim repoints_retired_primaries(old cluster, cluster, poll, result)

  match cluster.phase {
    :watching if cluster.is_switching_over() and cluster.switchover is some(switching) =>
      drain_primary(edit cluster, switching, poll, policy, has_waited)
    :watching => keep_watch(edit cluster, poll, policy, has_waited)
    // Nothing is settled until the primary is shut out, so the failover can still be called off.
    :shutting_out => keep_watch(edit cluster, poll, policy, has_waited: true)
    :choosing => shut_out_again(cluster, poll) else choose(edit cluster, poll, policy, has_waited)
    :promoting(successor) =>
      shut_out_again(cluster, poll) else promote(edit cluster, successor, poll, policy)
  }
}

// Takes a switchover as far as its shut-out.
fn drain_primary(
  edit cluster: Cluster,
  switching: Switchover,
  poll: Poll,
  policy: Policy,
  has_waited: Bool,
) -> Plan {
  proved require cluster.phase is :watching and cluster.switchover == switching

  if switchover.setback(switching.server, cluster, poll, policy, has_waited) is some(setback) {
    cluster.move_switchover_to(:called_off(setback))

    // The primary may only look lost because its writes were stopped, so it gets a new patience.
    return keep_watch(edit cluster, poll, policy, has_waited: false)
  }

  if poll.writers().has(cluster.primary) {
    cluster.move_switchover_to(:draining)
    return Plan { shut_out: earlier_primaries(cluster, poll), stop_writes: true }
  }

  if switchover.obstacle_to_shutting_out(switching, cluster, poll) is some(obstacle) {
    if obstacle is not :primary_silent { cluster.move_switchover_to(:draining) }
    return Plan { obstacle }
  }

  cluster.move_switchover_to(:drained(cluster.known.position))
  Plan { shut_out: [cluster.primary] }
}

// Judges the primary as usual. Unless that begins a failover, a called-off switchover is undone.
fn keep_watch(edit cluster: Cluster, poll: Poll, policy: Policy, has_waited: Bool) -> Plan {
  proved require cluster.phase is :watching | :shutting_out and not cluster.is_switching_over()

  usual = judge_primary(edit cluster, poll, policy, has_waited)
  if not cluster.is_calling_off() or cluster.phase is :shutting_out { return usual }
  if poll.writers().has(cluster.primary) { return usual }
  if switchover.obstacle_to_resuming(cluster, poll) is some(obstacle) {
    return Plan { ..usual, obstacle }
  }

  // A stopped primary is meant to feed its copies, so that's nothing to report.
  obstacle = if usual.obstacle is some(:copy_in_contact(_)) { none } else { usual.obstacle }
  Plan { ..usual, resume_writes: true, obstacle }
}

fn judge_primary(edit cluster: Cluster, poll: Poll, policy: Policy, has_waited: Bool) -> Plan {
  proved require cluster.phase is :watching | :shutting_out and not cluster.is_switching_over()

  cluster.call_off_failover()
  upkeep = Plan { shut_out: cluster.former.revived.keys(), repoint: strays(cluster, poll) }
  if cluster.is_primary_working(poll) { return upkeep }

  obstacle = failover.doubt_about_failure(cluster, poll)
    else failover.obstacle_to_replacing(cluster, poll, policy)
  if obstacle is not none { return Plan { ..upkeep, obstacle } }
  if not has_waited { return Plan { ..upkeep, obstacle: :too_soon } }

  cluster.begin_failover()
  Plan { shut_out: [cluster.primary] + upkeep.shut_out }
}

// The driver's word isn't enough. Returns none unless a server that was shut out is still active.
fn shut_out_again(cluster: Cluster, poll: Poll) -> Plan? {
  var active = cluster.former.revived.keys()
  if poll.copy_in_contact_with(cluster.primary) is not none { active.push_unique(cluster.primary) }
  Plan { obstacle: :still_active(try active.first()), shut_out: active }
}

// The choice waits until the old primary is shut out, because until then the copies can still move.
fn choose(edit cluster: Cluster, poll: Poll, policy: Policy, has_waited: Bool) -> Plan {
  proved require cluster.phase is :choosing

  if cluster.has_second_primary() { return Plan { obstacle: :other_writer } }
  if cluster.switchover is some(switching) {
    if policy.never_promote.has(switching.server) {
      return Plan { obstacle: :never_promote_successor }
    }

    obstacle = failover.obstacle_to_taking_over(switching.server, cluster, poll, allowed_lag: 0)
    if obstacle is not none { return Plan { obstacle } }
    prove any each in poll.copies() {
      each.server == switching.server and failover.is_candidate(each, cluster, poll, policy)
    }

    return appoint(edit cluster, switching.server, poll, policy)
  }

  best = failover.best_copy(cluster, poll, policy)
    else return Plan { obstacle: failover.why_no_candidate(cluster, poll, policy) }
  if not has_waited and failover.copy_worth_waiting_for(best, cluster, poll) is some(server) {
    return Plan { obstacle: :silent_copy(server) }
  }

  appoint(edit cluster, best.server, poll, policy)
}

fn appoint(edit cluster: Cluster, server: Name, poll: Poll, policy: Policy) -> Plan {
  proved require cluster.phase is :choosing and server != cluster.primary
  proved require cluster.switchover is none or cluster.switchover?.server == server

  era = failover.next_era(cluster) else return Plan { obstacle: :no_era_left }
  successor = Successor { server, era }
  cluster.name_successor(successor)
  promote(edit cluster, successor, poll, policy)
}

fn promote(edit cluster: Cluster, chosen: Successor, poll: Poll, policy: Policy) -> Plan {
  proved require cluster.phase == :promoting(chosen)

  obstacle = failover.obstacle_to_promoting(chosen, cluster, poll, policy)
  if obstacle is not none { return Plan { obstacle } }

  // A person may have given its era to another server since it was chosen. It can safely take a new
  // one here, since it has just answered as a sound copy, and so no earlier attempt has worked.
  era = failover.next_era(cluster) else return Plan { obstacle: :no_era_left }
  successor = Successor { ..chosen, era: max(chosen.era, era) }
  cluster.name_successor(successor)
  Plan { shut_out: earlier_primaries(cluster, poll), promote: successor }
}

// Those that may have been switched on where the steward can't see them.
fn earlier_primaries(cluster: Cluster, poll: Poll) -> List<Name> {
  claim not result.has(cluster.primary)
    and every server in result { cluster.former.shut_out.has(server) }
  claim every server in cluster.former.shut_out {
    server == cluster.primary
      or result.has(server)
      or any each in poll.copies() { each.server == server }
  }

  cluster.former.shut_out.keys()
    .filter(server => server != cluster.primary and not poll.is_copy(server))
}

// The copies that should follow the primary and don't. They're repointed even if the steward can't
// reach the primary, since only then can they say whether it's really lost.
fn strays(cluster: Cluster, poll: Poll) -> List<Name> {
  if cluster.is_primary_in_doubt(poll) { return [] }
  poll.copies()
    .filter(each => {
      not each.replica.follows(cluster.primary)
        and (cluster.is_sound(each.server, each.replica)
          or cluster.may_rejoin(each.server, each.replica))
    })
    .map(each => each.server)
}
