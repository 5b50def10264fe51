// When a plan may shut a server out, and when it has to. `was` is the cluster before `decide`, and
// `now` is the cluster after it.
part of plan

// Nobody is shut out for the first time but the primary, and only by a failover or a switchover.
pub spec fn shuts_out_only_primaries(now: Cluster, plan: Plan) -> Bool {
  every server in plan.shut_out {
    now.former.shut_out.has(server)
      or (server == now.primary and (now.phase is :shutting_out or now.can_call_off_switchover()))
  }
}

// A failover shuts the primary out only if that isn't set aside and doesn't accept writes. No copy
// can reach it, most have lost it, the patience has run out, and some fit copy may be promoted.
pub spec fn shuts_out_only_lost_primary(
  was: Cluster,
  now: Cluster,
  poll: Poll,
  policy: Policy,
  has_waited: Bool,
) -> Bool {
  if now.phase is :shutting_out {
    not now.set_aside.has(now.primary)
      and not poll.writers().has(now.primary)
      and not failover.is_primary_feeding(now, poll)
      and failover.most_have_lost_primary(was, poll)
      and (has_waited or was.phase is :shutting_out)
      and any each in poll.copies() { failover.is_candidate(each, was, poll, policy) }
  }
}

// The primary is never stopped or shut out for the sake of a server that can't succeed it.
pub spec fn spares_primary_without_successor(
  now: Cluster,
  poll: Poll,
  policy: Policy,
  plan: Plan,
) -> Bool {
  if plan.stop_writes
      or (plan.shut_out.has(now.primary) and not now.former.shut_out.has(now.primary)) {
    if now.successor() is some(successor) {
      not policy.never_promote.has(successor)
    } else {
      any each in poll.copies() {
        each.server != now.primary and not policy.never_promote.has(each.server)
      }
    }
  }
}

// Until it has been shut out, a primary that's set aside is the reason that's given for waiting.
pub spec fn reports_set_aside_primary(now: Cluster, plan: Plan) -> Bool {
  (plan.obstacle == :primary_set_aside)
    == (now.set_aside.has(now.primary) and not now.former.shut_out.has(now.primary))
}

// Before a promotion, each earlier primary is shut out again, unless it has just answered as a
// copy. So it is before writes are stopped, or a switchover could find out too late that it can't
// be.
pub spec fn shuts_out_earlier_primaries(now: Cluster, poll: Poll, plan: Plan) -> Bool {
  every server in now.former.shut_out {
    if (plan.promote is not none or plan.stop_writes) and server != now.primary {
      plan.shut_out.has(server) or any each in poll.copies() { each.server == server }
    }
  }
}

// A server that was shut out, and may be accepting writes, is always shut out again. Nobody is
// promoted in that round.
pub spec fn shuts_out_revived_primaries(now: Cluster, plan: Plan) -> Bool {
  every server in now.former.revived { plan.shut_out.has(server) and plan.promote is none }
}

// If nothing holds a failover up, the primary is shut out.
pub spec fn shuts_out_when_free(
  was: Cluster,
  now: Cluster,
  poll: Poll,
  policy: Policy,
  has_waited: Bool,
  plan: Plan,
) -> Bool {
  if is_free_to_go(was, poll, has_waited)
      and was.phase is :watching | :shutting_out
      and not was.is_switching_over()
      and not now.set_aside.has(now.primary)
      and failover.most_have_lost_primary(was, poll)
      and any each in poll.copies() { failover.is_candidate(each, was, poll, policy) } {
    plan.shut_out.has(now.primary)
  }
}
