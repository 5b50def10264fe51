// Whom a plan may choose and promote, and when it has to. `was` is the cluster before `decide`, and
// `now` is the cluster after it.
part of plan

// A successor is chosen only after the shut-out. It's fit, may be promoted, and has every known
// record if it was asked for. Otherwise no fit copy that may be promoted has more.
pub spec fn chooses_best_after_shut_out(
  was: Cluster,
  now: Cluster,
  poll: Poll,
  policy: Policy,
) -> Bool {
  if now.phase is :promoting(successor) and was.phase is not :promoting(_) {
    was.phase is :choosing and any chosen in poll.copies() {
      chosen.server == successor.server
        and failover.is_candidate(chosen, was, poll, policy)
        and if was.switchover is not none {
          chosen.replica.history.position >= now.known.position
        } else {
          every other in poll.copies() {
            if failover.is_candidate(other, was, poll, policy) {
              other.replica.history.position <= chosen.replica.history.position
            }
          }
        }
    }
  }
}

// A successor is never replaced. It keeps its era too, unless a server has shown that one or a
// later one, and the successor is about to be promoted.
pub spec fn keeps_successor(was: Cluster, now: Cluster, plan: Plan) -> Bool {
  if was.phase is :promoting(chosen) {
    now.phase is :promoting(kept)
      and kept.server == chosen.server
      and (kept.era == chosen.era or (chosen.era <= now.newest_era and plan.promote == kept))
  }
}

// No never-promote server is promoted, whoever chose it.
pub spec fn obeys_never_promote(policy: Policy, plan: Plan) -> Bool {
  if plan.promote is some(successor) { not policy.never_promote.has(successor.server) }
}

// Only the successor is promoted, while it's still fit and has applied all that it has.
pub spec fn promotes_only_fit_successor(
  now: Cluster,
  poll: Poll,
  policy: Policy,
  plan: Plan,
) -> Bool {
  if plan.promote is some(successor) {
    now.phase == :promoting(successor) and any chosen in poll.copies() {
      chosen.server == successor.server
        and failover.is_fit(chosen, now, poll, policy.max_lag)
        and chosen.replica.applied == chosen.replica.history.position
    }
  }
}

// Nobody is promoted while any server says that it accepts writes, or is fed by the old primary.
pub spec fn promotes_beside_no_primary(now: Cluster, poll: Poll, plan: Plan) -> Bool {
  if plan.promote is not none {
    (every report in poll.reports { report.answer is not :answered(:primary(_)) })
      and not failover.is_primary_feeding(now, poll)
  }
}

// Nobody is promoted into an era that has been seen.
pub spec fn promotes_in_unseen_era(now: Cluster, plan: Plan) -> Bool {
  if plan.promote is some(successor) { successor.era > now.newest_era }
}

// A second primary holds up every step of a failover, even while it's silent.
pub spec fn waits_for_second_primary(was: Cluster, now: Cluster, plan: Plan) -> Bool {
  if failover.knows_of_second_primary(now) {
    plan.promote is none
      and now.phase is not :shutting_out
      and (now.phase is :watching or now.phase == was.phase)
  }
}

// If nothing holds up the choice, a successor is chosen.
pub spec fn chooses_when_free(
  was: Cluster,
  now: Cluster,
  poll: Poll,
  policy: Policy,
  has_waited: Bool,
) -> Bool {
  if is_free_to_go(was, poll, has_waited)
      and now.former.revived.is_empty()
      and was.phase is :choosing
      and if was.switchover is some(switching) {
        poll.has_each_once()
          and not policy.never_promote.has(switching.server)
          and switchover.has_every_record(switching.server, was, poll)
      } else {
        any each in poll.copies() { failover.is_candidate(each, was, poll, policy) }
      } {
    now.phase is :promoting(_)
  }
}

// If nothing holds up the successor, it's promoted.
pub spec fn promotes_when_free(
  was: Cluster,
  now: Cluster,
  poll: Poll,
  policy: Policy,
  has_waited: Bool,
  plan: Plan,
) -> Bool {
  every each in poll.copies() {
    if is_free_to_go(was, poll, has_waited)
        and now.former.revived.is_empty()
        and poll.has_each_once()
        and was.phase is :promoting(successor)
        and each.server == successor.server
        and not policy.never_promote.has(successor.server)
        and failover.is_fit(each, was, poll, was.allowed_lag(policy.max_lag))
        and each.replica.applied == each.replica.history.position {
      plan.promote is not none
    }
  }
}

// Whether there's no sign of any primary, and nothing else to wait for.
pub spec fn is_free_to_go(cluster: Cluster, poll: Poll, has_waited: Bool) -> Bool {
  has_waited
    and poll.writers().is_empty()
    and not failover.is_primary_feeding(cluster, poll)
    and not failover.knows_of_second_primary(cluster)
    and cluster.newest_era < Int.max_value()
}
