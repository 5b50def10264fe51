// One round: make a plan from the poll, save the state behind it, and carry it out.
part of steward

fn Steward.run_round(edit self, poll: Poll, wanted: [Request]) {
  // What it keeps and what it saves carry on from the last round, even if this one fails.
  claim identical(@config, old @config)
  claim if old @cluster is some(was) {
    @cluster is some(now) and now.carries_on_from(was, old @config.policy.max_lag)
  }

  claim before store.save(folder, saved) {
    folder == old @config.folder
      and (old @cluster is not some(was) or saved.carries_on_from(was, old @config.policy.max_lag))
  }

  // Nobody who is set aside or shut out is forgotten between one round and the next.
  claim before Cluster.observe(cluster, _, _) {
    old @cluster is not some(was) or identical(cluster, was)
  }

  claim every plan.decide(cluster, _, _, _) returned _ { remembers(@cluster, cluster) }
  claim forgets_no_writer(@cluster)
  claim before Cluster.note_shut_out(_, server) { Driver.shut_out(_, server) returned :done }

  // There's one plan, made from the poll. It's carried out only once its state has been saved.
  claim plan.decide.calls.size <= 1
  claim before plan.decide(cluster, given, policy, _) {
    policy == old @config.policy and given == poll and has_observed(cluster, poll, policy, wanted)
  }

  claim before Steward.carry_out(_, next, cluster, _) { is_planned_and_saved(next, cluster) }
  claim before Driver.promote(_, server, _) { not (old @config.policy.never_promote).has(server) }

  for report in poll.reports { @journal.say(wording.describe_report(report)) }

  if @cluster is none { @cluster = Cluster.discover(poll) }
  var cluster = @cluster else return @journal.say(wording.no_primary)
  next = @make_plan(edit cluster, poll, wanted)
  @cluster = cluster
  @report_plan(next, cluster)
  if next.has_commands() or @saved != cluster { @save(cluster) }
  @carry_out(next, cluster, poll)
  @save_changes_since(cluster)
}

fn Steward.make_plan(edit self, edit cluster: Cluster, poll: Poll, wanted: [Request]) -> Plan {
  claim identical(@config, old @config)
  claim cluster.carries_on_from(old cluster, @config.policy.max_lag)

  cluster.observe(poll, @config.policy.max_lag)
  prove cluster.carries_on_from(old cluster, @config.policy.max_lag)
  if wanted.first_where(
    each => switchover.refusal(each.server, cluster, poll, @config.policy) is none
  ) is some(asked) {
    @begin_switchover(edit cluster, asked)
  }

  has_waited = @has_waited(cluster, poll)
  next = plan.decide(edit cluster, poll, @config.policy, has_waited)
  if cluster.phase is :shutting_out { @patient_since = none }
  next
}

// It has begun only if it's saved while its command is still waiting, however slow the disk is.
// Otherwise it could be carried out long after that command has ended.
fn Steward.begin_switchover(edit self, edit cluster: Cluster, asked: Request) {
  proved require not cluster.is_changing_primary() and asked.server != cluster.primary

  @cluster = cluster
  if not @is_awaited(asked) { return }
  var begun = cluster
  begun.begin_switchover(asked.server)
  @save(begun)
  if not @is_awaited(asked) { return }
  cluster = begun
  @switching_since = none
}

fn Steward.is_awaited(self, asked: Request) -> Bool {
  mailbox.is_awaited(@config.folder, asked.id else return true)
}

// Each phase gets the whole patience, and so does each fresh loss of the primary.
fn Steward.has_waited(edit self, cluster: Cluster, poll: Poll) -> Bool {
  now = Clock.monotonic()
  @patient_since = if plan.is_being_patient(cluster, poll) { @patient_since else now } else { none }
  @switching_since = if cluster.can_call_off_switchover() {
    @switching_since else now
  } else {
    none
  }

  (@switching_since else @patient_since) is some(since) and now - since >= @config.patience
}

fn Steward.report_plan(edit self, next: Plan, cluster: Cluster) {
  @report(cluster)
  if next.obstacle is some(obstacle) { @journal.say(wording.describe_obstacle(obstacle)) }
}

fn Steward.report(edit self, cluster: Cluster) {
  for line in wording.describe_cluster(cluster) { @journal.say(line) }
  if cluster.setback() is some(setback) {
    @journal.say("can't finish the switchover: {wording.describe_setback(setback)}")
  }
}

fn Steward.save(edit self, cluster: Cluster) {
  @saved = none  // A save that fails may still have replaced the file.
  store.save(@config.folder, cluster)
  @saved = cluster
}

// This can't wait for the next round, or a restart could resume writes on a shut-out server. And a
// `switchover` command may have no next round in which to save a repeated shut-out.
fn Steward.save_changes_since(edit self, planned: Cluster) {
  if copy @cluster is some(now) and now != planned {
    if planned.switchover is not none { @report(now) }
    as_cleanup(() => @save(now))
  }
}

// Whether `kept` still has each server that's set aside or shut out, and any shortfall of records.
spec fn remembers(kept: Cluster?, planned: Cluster) -> Bool {
  kept is some(now)
    and identical(now.set_aside, planned.set_aside)
    and now.is_primary_short == planned.is_primary_short
    and every server in planned.former.shut_out { now.former.shut_out.has(server) }
}

// A server that may be accepting writes is forgotten only once its shut-out is confirmed.
spec fn forgets_no_writer(kept: Cluster?) -> Bool {
  every server: Name {
    Driver.shut_out(_, server) returned :done or every plan.decide(cluster, _, _, _) returned _ {
      not cluster.former.revived.has(server)
        or (kept is some(now) and now.former.revived.has(server))
    }
  }
}

// Whether the cluster is as this poll left it, but for a switchover that was asked for.
spec fn has_observed(cluster: Cluster, poll: Poll, policy: Policy, wanted: [Request]) -> Bool {
  any Cluster.observe(observer, observed, max_lag) returned _ {
    observed == poll
      and max_lag == policy.max_lag
      and (identical(observer, cluster) or any asked in wanted {
        has_just_begun(asked.server, cluster, observer, poll, policy)
      })
  }
}

// Whether `now` is `was` with a new switchover to this server, which there was no reason to refuse.
spec fn has_just_begun(
  server: Name,
  now: Cluster,
  was: Cluster,
  poll: Poll,
  policy: Policy,
) -> Bool {
  now.differs_only_in_phase(was)
    and now.phase == was.phase
    and now.switchover == Switchover { server, step: :draining }
    and switchover.refusal(server, was, poll, policy) is none
}

// Whether `decide` gave this plan and left this cluster, which is saved if there's any command.
spec fn is_planned_and_saved(next: Plan, cluster: Cluster) -> Bool {
  any plan.decide(decided, _, _, _) returned planned {
    planned == next
      and identical(decided, cluster)
      and (next == Plan { obstacle: next.obstacle } or was_saved(cluster))
  }
}

spec fn was_saved(cluster: Cluster) -> Bool {
  last store.save(_, saved) returned _ and identical(saved, cluster)
}
