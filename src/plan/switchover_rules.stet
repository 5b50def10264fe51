// How a plan moves a switchover on, or calls it off. `was` is the cluster before `decide`, and
// `now` is the cluster after it.
part of plan

// A switchover keeps its successor. Nothing changes it once it's called off or past its shut-out.
pub spec fn keeps_switchover(was: Cluster, now: Cluster) -> Bool {
  now.switchover?.server == was.switchover?.server
    and (was.can_call_off_switchover() or now.switchover == was.switchover)
}

// Writes are stopped just while a switchover is short of its shut-out, and the primary accepts
// them.
pub spec fn stops_writes_just_to_drain(now: Cluster, poll: Poll, plan: Plan) -> Bool {
  plan.stop_writes == (now.can_call_off_switchover() and poll.writers().has(now.primary))
}

// A switchover's shut-out leaves no record behind. It's repeated on a silent primary only if
// nothing has been written since, and no copy is being fed.
pub spec fn shuts_out_only_drained_primary(
  was: Cluster,
  now: Cluster,
  poll: Poll,
  plan: Plan,
) -> Bool {
  if now.can_call_off_switchover() and now.switchover is some(switching) {
    is_drained = switchover.is_drained(switching.server, now, poll)
    is_unchanged = now.switchover == was.switchover and not poll.is_copy(now.primary)
    match switching.step {
      :drained(position) => poll.writers().is_empty()
        and if plan.shut_out.has(now.primary) {
          position == now.known.position
            and (is_drained or (is_unchanged and not failover.is_primary_feeding(now, poll)))
        } else {
          is_unchanged
        }
      else => not plan.shut_out.has(now.primary)
    }
  }
}

// Once the primary is drained, the shut-out does go ahead.
pub spec fn shuts_out_once_drained(now: Cluster, poll: Poll, plan: Plan) -> Bool {
  if now.can_call_off_switchover()
      and now.switchover is some(switching)
      and poll.has_each_once()
      and now.newest_era < Int.max_value()
      and switchover.is_drained(switching.server, now, poll) {
    plan.shut_out.has(now.primary)
  }
}

// A switchover's successor is promoted only with every known record, whatever lag a failover
// allows.
pub spec fn promotes_with_every_record(now: Cluster, poll: Poll, plan: Plan) -> Bool {
  if plan.promote is not none and now.switchover is some(switching) {
    plan.promote?.server == switching.server
      and switchover.has_every_record(switching.server, now, poll)
  }
}

// A switchover is called off just for these reasons, and no failover begins in that round.
pub spec fn calls_off_just_for_setbacks(
  was: Cluster,
  now: Cluster,
  poll: Poll,
  policy: Policy,
  has_waited: Bool,
) -> Bool {
  if was.can_call_off_switchover() and was.switchover is some(switching) {
    now.phase is :watching
      and now.is_calling_off()
        == (has_waited
          or now.set_aside.has(now.primary)
          or now.set_aside.has(switching.server)
          or policy.never_promote.has(switching.server)
          or switchover.has_other_writer(now, poll))
  }
}

// Writes are resumed just when a switchover is being called off, and none of this stands in the
// way.
pub spec fn resumes_writes_just_when_safe(now: Cluster, poll: Poll, plan: Plan) -> Bool {
  plan.resume_writes
    == (now.is_calling_off()
      and now.phase is :watching
      and not now.set_aside.has(now.primary)
      and poll.writers().is_empty()
      and not failover.knows_of_second_primary(now)
      and now.former.revived.is_empty()
      and not now.is_primary_short)
}

// So they're never resumed on a server that is shut out, or is about to be.
pub spec fn resumes_no_shut_out_server(now: Cluster, plan: Plan) -> Bool {
  if plan.resume_writes {
    not now.former.shut_out.has(now.primary) and plan.shut_out.is_empty() and plan.promote is none
  }
}
