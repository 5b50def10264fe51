// Whom a plan may repoint, and whom it has to. `was` is the cluster before `decide`, and `now` is
// the cluster after it.
part of plan

// A server that has diverged is never repointed, nor one that a failover shut out.
pub spec fn repoints_only_sound_copies(now: Cluster, poll: Poll, plan: Plan) -> Bool {
  every server in plan.repoint {
    not now.set_aside.has(server)
      and (not now.former.shut_out.has(server) or now.former.retired.has(server))
      and any each in poll.copies() {
        each.server == server and not each.replica.history.has_diverged_from(now.known)
      }
  }
}

// Nobody is repointed during a failover or a switchover that's going ahead, or to a primary that is
// set aside.
pub spec fn repoints_only_to_settled_primary(now: Cluster, plan: Plan) -> Bool {
  plan.repoint.is_empty()
    or (now.phase is :watching
      and not now.is_switching_over()
      and not now.set_aside.has(now.primary))
}

// An old primary that a switchover shut out is repointed, once the new one is working.
pub spec fn repoints_retired_primaries(was: Cluster, now: Cluster, poll: Poll, plan: Plan) -> Bool {
  every each in poll.copies() {
    if not was.is_changing_primary()
        and now.is_primary_working(poll)
        and now.former.retired.has(each.server)
        and each.server != now.primary
        and not now.set_aside.has(each.server)
        and not each.replica.history.has_diverged_from(now.known)
        and each.replica.source != now.primary {
      plan.repoint.has(each.server)
    }
  }
}
