// Decides what to do after each poll. Nothing here touches the outside world.
import ./cluster { Cluster, Successor, Switchover }
import ./failover { Obstacle }
import ./policy { Policy }
import ./poll { Name, Poll }
import ./switchover

pub data Plan {
  shut_out: List<Name> = [],
  repoint: List<Name> = [],    // the copies to point at the primary
  promote: Successor? = none,  // only once all of `shut_out` has succeeded
  stop_writes: Bool = false,   // on the primary, and likewise
  resume_writes: Bool = false,
  obstacle: Obstacle? = none,
}

pub fn Plan.has_commands(self) -> Bool {
  not @shut_out.is_empty()
    or not @repoint.is_empty()
    or @promote is not none
    or @stop_writes
    or @resume_writes
}

// Whether the patience is running: for a lost primary to come back, or for a silent copy to answer.
pub fn is_being_patient(cluster: Cluster, poll: Poll) -> Bool {
  match cluster.phase {
    :watching => not cluster.is_switching_over() and failover.is_primary_lost(cluster, poll)
    :choosing => true
    :shutting_out | :promoting(_) => false
  }
}

// Whether there's no sign of any primary, and nothing else to wait for.
pub spec fn is_free_to_go(cluster: Cluster, poll: Poll, has_waited: Bool) -> Bool {
  has_waited
    and poll.writers().is_empty()
    and not failover.is_primary_feeding(cluster, poll)
    and not failover.knows_of_second_primary(cluster)
    and cluster.newest_era < Int.max_value()
}

// Moves the failover on, if there is one. The cluster has to have observed this poll, and has to be
// saved before the plan is carried out. `has_waited` says that the patience has run out,
// which is a switchover's own while that can be called off.
pub fn decide(edit cluster: Cluster, poll: Poll, policy: Policy, has_waited: Bool) -> Plan {
  // It changes nothing that was observed.
  claim cluster.differs_only_in_phase(old cluster)

  // A successor is never replaced. It keeps its era too, unless a server has shown that one or a
  // later one, and the successor is about to be promoted.
  claim if old cluster.phase is :promoting(was) {
    cluster.phase is :promoting(now)
      and now.server == was.server
      and (now.era == was.era or (was.era <= cluster.newest_era and result.promote == now))
  }

  // Nobody is promoted into an era that has been seen.
  claim if result.promote is some(successor) { successor.era > cluster.newest_era }

  // No never-promote server is promoted, whoever chose it.
  claim if result.promote is some(successor) { not policy.never_promote.has(successor.server) }

  // One is chosen only after the shut-out. It's fit, may be promoted, and has every known record
  // if it was asked for. Otherwise no fit copy that may be promoted has more.
  claim if cluster.phase is :promoting(successor) and old cluster.phase is not :promoting(_) {
    old cluster.phase is :choosing and any chosen in poll.copies() {
      chosen.server == successor.server
        and failover.is_candidate(chosen, old cluster, poll, policy)
        and if old cluster.switchover is not none {
          chosen.replica.history.position >= cluster.known.position
        } else {
          every other in poll.copies() {
            if failover.is_candidate(other, old cluster, poll, policy) {
              other.replica.history.position <= chosen.replica.history.position
            }
          }
        }
    }
  }

  // Only the successor is promoted, while it's still fit and has applied all that it has.
  claim if result.promote is some(successor) {
    cluster.phase == :promoting(successor) and any chosen in poll.copies() {
      chosen.server == successor.server
        and failover.is_fit(chosen, cluster, poll, policy.max_lag)
        and chosen.replica.applied == chosen.replica.history.position
    }
  }

  // Nor is it promoted while any server says that it accepts writes, or is fed by the old primary.
  claim if result.promote is not none {
    (every report in poll.reports { report.answer is not :answered(:primary(_)) })
      and not failover.is_primary_feeding(cluster, poll)
  }

  // Each earlier primary is shut out again first, unless it has just answered as a copy. So it is
  // before writes are stopped, or a switchover could find out too late that it can't be.
  claim every server in cluster.former.shut_out {
    if (result.promote is not none or result.stop_writes) and server != cluster.primary {
      result.shut_out.has(server) or any each in poll.copies() { each.server == server }
    }
  }

  // A second primary holds up every step of a failover, even while it's silent.
  claim if failover.knows_of_second_primary(cluster) {
    result.promote is none
      and cluster.phase is not :shutting_out
      and (cluster.phase is :watching or cluster.phase == old cluster.phase)
  }

  // A server that has diverged is never repointed, nor one that a failover shut out.
  claim every server in result.repoint {
    not cluster.set_aside.has(server)
      and (not cluster.former.shut_out.has(server) or cluster.former.retired.has(server))
      and any each in poll.copies() {
        each.server == server and not each.replica.history.has_diverged_from(cluster.known)
      }
  }

  // Nor is anyone during a failover or a switchover that's going ahead, or to a primary that is set
  // aside.
  claim result.repoint.is_empty()
    or (cluster.phase is :watching
      and not cluster.is_switching_over()
      and not cluster.set_aside.has(cluster.primary))

  // Nobody is shut out for the first time but the primary, and only by a failover or a switchover.
  claim every server in result.shut_out {
    cluster.former.shut_out.has(server)
      or (server == cluster.primary
        and (cluster.phase is :shutting_out or cluster.can_call_off_switchover()))
  }

  // In a failover, it isn't set aside and doesn't accept writes. No copy can reach it, most have
  // lost it, the patience has run out, and some fit copy may be promoted.
  claim if cluster.phase is :shutting_out {
    not cluster.set_aside.has(cluster.primary)
      and not poll.writers().has(cluster.primary)
      and not failover.is_primary_feeding(cluster, poll)
      and failover.most_have_lost_primary(old cluster, poll)
      and (has_waited or old cluster.phase is :shutting_out)
      and any each in poll.copies() { failover.is_candidate(each, old cluster, poll, policy) }
  }

  // Until it has been shut out, a primary that's set aside is the reason that's given for waiting.
  claim (result.obstacle == :primary_set_aside)
    == (cluster.set_aside.has(cluster.primary) and not cluster.former.shut_out.has(cluster.primary))

  // A server that was shut out, and may be accepting writes, is always shut out again. Nobody is
  // promoted in that round.
  claim every server in cluster.former.revived {
    result.shut_out.has(server) and result.promote is none
  }

  // A failover that nothing holds up does go ahead. The primary is shut out,
  claim if is_free_to_go(old cluster, poll, has_waited)
      and old cluster.phase is :watching | :shutting_out
      and not (old cluster).is_switching_over()
      and not cluster.set_aside.has(cluster.primary)
      and failover.most_have_lost_primary(old cluster, poll)
      and any each in poll.copies() { failover.is_candidate(each, old cluster, poll, policy) } {
    result.shut_out.has(cluster.primary)
  }

  // a successor is chosen,
  claim if is_free_to_go(old cluster, poll, has_waited)
      and cluster.former.revived.is_empty()
      and old cluster.phase is :choosing
      and if old cluster.switchover is some(switching) {
        poll.has_each_once()
          and not policy.never_promote.has(switching.server)
          and switchover.has_every_record(switching.server, old cluster, poll)
      } else {
        any each in poll.copies() { failover.is_candidate(each, old cluster, poll, policy) }
      } {
    cluster.phase is :promoting(_)
  }

  // and it's promoted.
  claim every each in poll.copies() {
    if is_free_to_go(old cluster, poll, has_waited)
        and cluster.former.revived.is_empty()
        and poll.has_each_once()
        and old cluster.phase is :promoting(successor)
        and each.server == successor.server
        and not policy.never_promote.has(successor.server)
        and failover.is_fit(each, old cluster, poll, (old cluster).allowed_lag(policy.max_lag))
        and each.replica.applied == each.replica.history.position {
      result.promote is not none
    }
  }

  // A switchover keeps its successor. Nothing changes it once it's called off or past its shut-out.
  claim cluster.switchover?.server == old cluster.switchover?.server
  claim (old cluster).can_call_off_switchover() or cluster.switchover == old cluster.switchover

  // It's called off just for these reasons, and no failover begins in that round.
  claim if (old cluster).can_call_off_switchover() and old cluster.switchover is some(switching) {
    cluster.phase is :watching
      and cluster.is_calling_off()
        == (has_waited
          or cluster.set_aside.has(cluster.primary)
          or cluster.set_aside.has(switching.server)
          or policy.never_promote.has(switching.server)
          or switchover.has_other_writer(cluster, poll))
  }

  claim result.stop_writes
    == (cluster.can_call_off_switchover() and poll.writers().has(cluster.primary))

  // The primary is never stopped or shut out for the sake of a server that can't succeed it.
  claim if result.stop_writes
      or (result.shut_out.has(cluster.primary)
        and not cluster.former.shut_out.has(cluster.primary)) {
    if cluster.successor() is some(successor) {
      not policy.never_promote.has(successor)
    } else {
      any each in poll.copies() {
        each.server != cluster.primary and not policy.never_promote.has(each.server)
      }
    }
  }

  // Its shut-out leaves no record behind. It's repeated on a silent primary only if nothing has
  // been written since, and no copy is being fed.
  claim if cluster.can_call_off_switchover() and cluster.switchover is some(switching) {
    is_drained = switchover.is_drained(switching.server, cluster, poll)
    is_unchanged =
      cluster.switchover == old cluster.switchover and not poll.is_copy(cluster.primary)
    match switching.step {
      :drained(position) => poll.writers().is_empty()
        and if result.shut_out.has(cluster.primary) {
          position == cluster.known.position
            and (is_drained or (is_unchanged and not failover.is_primary_feeding(cluster, poll)))
        } else {
          is_unchanged
        }
      else => not result.shut_out.has(cluster.primary)
    }
  }

  // And it does go ahead.
  claim if cluster.can_call_off_switchover()
      and cluster.switchover is some(switching)
      and poll.has_each_once()
      and cluster.newest_era < Int.max_value()
      and switchover.is_drained(switching.server, cluster, poll) {
    result.shut_out.has(cluster.primary)
  }

  // Its successor is promoted only with every known record, whatever lag a failover allows.
  claim if result.promote is not none and cluster.switchover is some(switching) {
    result.promote?.server == switching.server
      and switchover.has_every_record(switching.server, cluster, poll)
  }

  // Writes are resumed just when a switchover is being called off, and none of this stands in the
  // way.
  claim result.resume_writes
    == (cluster.is_calling_off()
      and cluster.phase is :watching
      and not cluster.set_aside.has(cluster.primary)
      and poll.writers().is_empty()
      and not failover.knows_of_second_primary(cluster)
      and cluster.former.revived.is_empty()
      and not cluster.is_primary_short)

  // So that's never on a server that is shut out, or is about to be.
  claim if result.resume_writes {
    not cluster.former.shut_out.has(cluster.primary)
      and result.shut_out.is_empty()
      and result.promote is none
  }

  // An old primary that a switchover shut out is repointed, once the new one is working.
  claim every each in poll.copies() {
    if not (old cluster).is_changing_primary()
        and cluster.is_primary_working(poll)
        and cluster.former.retired.has(each.server)
        and each.server != cluster.primary
        and not cluster.set_aside.has(each.server)
        and not each.replica.history.has_diverged_from(cluster.known)
        and each.replica.source != cluster.primary {
      result.repoint.has(each.server)
    }
  }

  match cluster.phase {
    :watching if cluster.is_switching_over() and cluster.switchover is some(switching) =>
      drain_primary(edit cluster, switching, poll, policy, has_waited)
    :watching => keep_watch(edit cluster, poll, policy, has_waited)
    // Nothing is settled until the primary is shut out, so the failover can still be called off.
    :shutting_out => keep_watch(edit cluster, poll, policy, has_waited: true)
    :choosing => shut_out_again(cluster, poll) else choose(edit cluster, poll, policy, has_waited)
    :promoting(successor) =>
      shut_out_again(cluster, poll) else promote(edit cluster, successor, poll, policy)
  }
}

// Takes a switchover as far as its shut-out.
fn drain_primary(
  edit cluster: Cluster,
  switching: Switchover,
  poll: Poll,
  policy: Policy,
  has_waited: Bool,
) -> Plan {
  proved require cluster.phase is :watching and cluster.switchover == switching

  if switchover.setback(switching.server, cluster, poll, policy, has_waited) is some(setback) {
    cluster.move_switchover_to(:called_off(setback))

    // The primary may only look lost because its writes were stopped, so it gets a new patience.
    return keep_watch(edit cluster, poll, policy, has_waited: false)
  }

  if poll.writers().has(cluster.primary) {
    cluster.move_switchover_to(:draining)
    return Plan { shut_out: earlier_primaries(cluster, poll), stop_writes: true }
  }

  if switchover.obstacle_to_shutting_out(switching, cluster, poll) is some(obstacle) {
    if obstacle is not :primary_silent { cluster.move_switchover_to(:draining) }
    return Plan { obstacle }
  }

  cluster.move_switchover_to(:drained(cluster.known.position))
  Plan { shut_out: [cluster.primary] }
}

// Judges the primary as usual. Unless that begins a failover, a called-off switchover is undone.
fn keep_watch(edit cluster: Cluster, poll: Poll, policy: Policy, has_waited: Bool) -> Plan {
  proved require cluster.phase is :watching | :shutting_out and not cluster.is_switching_over()

  usual = judge_primary(edit cluster, poll, policy, has_waited)
  if not cluster.is_calling_off() or cluster.phase is :shutting_out { return usual }
  if poll.writers().has(cluster.primary) { return usual }
  if switchover.obstacle_to_resuming(cluster, poll) is some(obstacle) {
    return Plan { ..usual, obstacle }
  }

  // A stopped primary is meant to feed its copies, so that's nothing to report.
  obstacle = if usual.obstacle is some(:copy_in_contact(_)) { none } else { usual.obstacle }
  Plan { ..usual, resume_writes: true, obstacle }
}

fn judge_primary(edit cluster: Cluster, poll: Poll, policy: Policy, has_waited: Bool) -> Plan {
  proved require cluster.phase is :watching | :shutting_out and not cluster.is_switching_over()

  cluster.call_off_failover()
  upkeep = Plan { shut_out: cluster.former.revived.keys(), repoint: strays(cluster, poll) }
  if cluster.is_primary_working(poll) { return upkeep }

  obstacle = failover.doubt_about_failure(cluster, poll)
    else failover.obstacle_to_replacing(cluster, poll, policy)
  if obstacle is not none { return Plan { ..upkeep, obstacle } }
  if not has_waited { return Plan { ..upkeep, obstacle: :too_soon } }

  cluster.begin_failover()
  Plan { shut_out: [cluster.primary] + upkeep.shut_out }
}

// The driver's word isn't enough. Returns none unless a server that was shut out is still active.
fn shut_out_again(cluster: Cluster, poll: Poll) -> Plan? {
  var active = cluster.former.revived.keys()
  if poll.copy_in_contact_with(cluster.primary) is not none { active.push_unique(cluster.primary) }
  Plan { obstacle: :still_active(try active.first()), shut_out: active }
}

// The choice waits until the old primary is shut out, because until then the copies can still move.
fn choose(edit cluster: Cluster, poll: Poll, policy: Policy, has_waited: Bool) -> Plan {
  proved require cluster.phase is :choosing

  if cluster.has_second_primary() { return Plan { obstacle: :other_writer } }
  if cluster.switchover is some(switching) {
    if policy.never_promote.has(switching.server) {
      return Plan { obstacle: :never_promote_successor }
    }

    obstacle = failover.obstacle_to_taking_over(switching.server, cluster, poll, allowed_lag: 0)
    if obstacle is not none { return Plan { obstacle } }
    prove any each in poll.copies() {
      each.server == switching.server and failover.is_candidate(each, cluster, poll, policy)
    }

    return appoint(edit cluster, switching.server, poll, policy)
  }

  best = failover.best_copy(cluster, poll, policy)
    else return Plan { obstacle: failover.why_no_candidate(cluster, poll, policy) }
  if not has_waited and failover.copy_worth_waiting_for(best, cluster, poll) is some(server) {
    return Plan { obstacle: :silent_copy(server) }
  }

  appoint(edit cluster, best.server, poll, policy)
}

fn appoint(edit cluster: Cluster, server: Name, poll: Poll, policy: Policy) -> Plan {
  proved require cluster.phase is :choosing and server != cluster.primary
  proved require cluster.switchover is none or cluster.switchover?.server == server

  era = failover.next_era(cluster) else return Plan { obstacle: :no_era_left }
  successor = Successor { server, era }
  cluster.name_successor(successor)
  promote(edit cluster, successor, poll, policy)
}

fn promote(edit cluster: Cluster, chosen: Successor, poll: Poll, policy: Policy) -> Plan {
  proved require cluster.phase == :promoting(chosen)

  obstacle = failover.obstacle_to_promoting(chosen, cluster, poll, policy)
  if obstacle is not none { return Plan { obstacle } }

  // A person may have given its era to another server since it was chosen. It can safely take a new
  // one here, since it has just answered as a sound copy, and so no earlier attempt has worked.
  era = failover.next_era(cluster) else return Plan { obstacle: :no_era_left }
  successor = Successor { ..chosen, era: max(chosen.era, era) }
  cluster.name_successor(successor)
  Plan { shut_out: earlier_primaries(cluster, poll), promote: successor }
}

// Those that may have been switched on where the steward can't see them.
fn earlier_primaries(cluster: Cluster, poll: Poll) -> List<Name> {
  claim not result.has(cluster.primary)
    and every server in result { cluster.former.shut_out.has(server) }
  claim every server in cluster.former.shut_out {
    server == cluster.primary
      or result.has(server)
      or any each in poll.copies() { each.server == server }
  }

  cluster.former.shut_out.keys()
    .filter(server => server != cluster.primary and not poll.is_copy(server))
}

// The copies that should follow the primary and don't. They're repointed even if the steward can't
// reach the primary, since only then can they say whether it's really lost.
fn strays(cluster: Cluster, poll: Poll) -> List<Name> {
  if cluster.is_primary_in_doubt(poll) { return [] }
  poll.copies()
    .filter(each => {
      not each.replica.follows(cluster.primary)
        and (cluster.is_sound(each.server, each.replica)
          or cluster.may_rejoin(each.server, each.replica))
    })
    .map(each => each.server)
}
