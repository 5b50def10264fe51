// Runs a plan's commands, through the driver.
part of steward

// `cluster` and `poll` are those that the plan was made from.
fn Steward.carry_out(edit self, next: Plan, cluster: Cluster, poll: Poll) {
  // Each command is in the plan, and the state that was saved for it stays saved meanwhile.
  claim never uses store.save
  claim before Driver.shut_out(_, server) {
    next.shut_out.has(server) or (next.promote is not none and server == cluster.primary)
  }

  claim before Driver.stop_writes(_, server) { next.stop_writes and server == cluster.primary }
  claim before Driver.resume_writes(_, server) { next.resume_writes and server == cluster.primary }
  claim before Driver.repoint(_, server, primary) {
    next.repoint.has(server) and primary == cluster.primary
  }

  claim before Driver.promote(_, server, era) { next.promote == Successor { server, era } }

  // These two wait until the driver has confirmed all of the plan's shut-outs.
  claim before Driver.stop_writes(_, _) { are_confirmed(next.shut_out) }
  claim before Driver.promote(_, _, _) { are_confirmed(next.shut_out) }

  // Only a confirmed shut-out or a call-off changes the cluster.
  claim identical(@config, old @config)
  claim if old @cluster is some(was) { @cluster is some(now) and keeps_findings(now, was) }
  claim if old @cluster is some(was) and @cluster is some(now) {
    keeps_switchover(now, was, next.shut_out)
      or (was.phase is :watching and now.switchover?.server == was.switchover?.server)
  }

  began = Clock.monotonic()
  failure = @shut_out(next.shut_out)
  if next.stop_writes {
    @extend_patience(Clock.monotonic() - began)
    match failure {
      some(first) => @call_off(:shut_out_failed(first.server, first.why))
      none => @stop_writes(cluster.primary)
    }
  }

  if next.resume_writes { @resume_writes(cluster.primary) }
  @repoint(next.repoint, cluster.primary)
  if failure is none and next.promote is some(successor) { @promote(successor, cluster, poll) }
}

spec fn are_confirmed(servers: [Name]) -> Bool {
  every server in servers { Driver.shut_out(_, server) returned :done }
}

// Whether `now` has the same primary, records and successor, and holds as much against each server.
// One that may be accepting writes is forgotten only once its shut-out is confirmed.
spec fn keeps_findings(now: Cluster, was: Cluster) -> Bool {
  now.primary == was.primary
    and now.known == was.known
    and now.newest_era == was.newest_era
    and (was.phase is not :promoting(_) or now.phase == was.phase)
    and remembers(now, was)
    and every server in was.former.revived {
      now.former.revived.has(server) or Driver.shut_out(_, server) returned :done
    }
}

// A switchover ends here only if it isn't drained, and the primary is among those to be shut out.
spec fn keeps_switchover(now: Cluster, was: Cluster, shut_out: [Name]) -> Bool {
  now.switchover == was.switchover
    or (shut_out.has(was.primary) and was.switchover?.step is not some(:drained(_)))
}

data FailedShutOut { server: Name, why: Text }

// Returns the first failure, or none if that was confirmed for all of them.
fn Steward.shut_out(edit self, servers: [Name]) -> FailedShutOut? {
  claim if old @cluster is some(was) {
    @cluster is some(now) and keeps_findings(now, was) and keeps_switchover(now, was, servers)
  }

  claim before Driver.shut_out(_, server) { servers.has(server) }
  claim before Cluster.note_shut_out(_, server) { Driver.shut_out(_, server) returned :done }
  claim if result is none { are_confirmed(servers) }

  for server in servers { @journal.say("shutting out {server}") }
  outcomes =
    tasks.map(servers, max_tasks: max_commands_at_once, server => @config.driver.shut_out(server))
  prove every i in 0..servers.size {
    if outcomes[i] is :done { Driver.shut_out(_, servers[i]) returned :done }
  }

  for index, outcome in outcomes {
    @report_failure("shut out {servers[index]}", outcome)
    if outcome is :done and edit @cluster is some(cluster) { cluster.note_shut_out(servers[index]) }
  }

  for index, outcome in outcomes {
    if outcome is :failed(why) { return FailedShutOut { server: servers[index], why } }
  }

  none
}

// Otherwise a slow shut-out of an earlier primary would leave a switchover no time for its wait.
fn Steward.extend_patience(edit self, extra: Duration) {
  if edit @switching_since is some(since) { since += extra }
}

fn Steward.stop_writes(edit self, primary: Name) {
  claim if old @cluster is some(was) { @cluster is some(now) and is_same_or_called_off(now, was) }

  // This never moves the switchover on, and only a failure calls it off.
  claim if old @cluster is some(was) and @cluster is some(now) {
    now.switchover == was.switchover
      or (now.is_calling_off() and Driver.stop_writes(_, primary) returned :failed(_))
  }

  @journal.say("stopping writes on {primary}")
  if @config.driver.stop_writes(primary) is :failed(why) { @call_off(:stop_failed(why)) }
}

fn Steward.call_off(edit self, setback: Setback) {
  claim if old @cluster is some(was) { @cluster is some(now) and is_same_or_called_off(now, was) }

  // A signal only interrupts the switchover.
  if not tasks.is_canceled()
      and edit @cluster is some(cluster)
      and cluster.can_call_off_switchover() {
    cluster.move_switchover_to(:called_off(setback))
  }
}

spec fn is_same_or_called_off(now: Cluster, was: Cluster) -> Bool {
  now.differs_only_in_phase(was)
    and now.phase == was.phase
    and (now.switchover == was.switchover
      or (was.can_call_off_switchover()
        and now.is_calling_off()
        and now.switchover?.server == was.switchover?.server))
}

fn Steward.resume_writes(edit self, primary: Name) {
  @journal.say("resuming writes on {primary}")
  @report_failure("resume writes on {primary}", @config.driver.resume_writes(primary))
}

fn Steward.repoint(edit self, servers: [Name], primary: Name) {
  for server in servers { @journal.say("repointing {server} to {primary}") }
  outcomes = tasks.map(
    servers,
    max_tasks: max_commands_at_once,
    server => @config.driver.repoint(server, primary),
  )
  for index, outcome in outcomes { @report_failure("repoint {servers[index]}", outcome) }
}

// The old primary is shut out once more first. The earlier confirmation may be hours old, or from
// before a restart, and someone may have switched that server back on since.
fn Steward.promote(edit self, successor: Successor, cluster: Cluster, poll: Poll) {
  claim before Driver.promote(_, server, era) {
    last Driver.shut_out(_, cluster.primary) returned :done
      and server == successor.server
      and era == successor.era
  }

  // The successor is asked again once nothing can feed it, and has to say just what it said before.
  claim before Driver.poll(_, _) { Driver.shut_out(_, cluster.primary) returned :done }
  claim before Driver.promote(_, server, _) {
    any Driver.poll(_, _) returned again {
      any report in again.reports { report.server == server and poll.reports.has(report) }
    }
  }

  outcome = @config.driver.shut_out(cluster.primary)
  if outcome is not :done {
    return @report_failure("shut out {cluster.primary}", outcome)
  }

  again = @config.driver.poll([successor.server])
  if not poll.reports.has(again.reports[0]) {
    return @journal.say("waiting: the successor's answer has changed")
  }

  @journal.say("promoting {successor.server}; the last known position is {cluster.known.position}")
  @report_failure(
    "promote {successor.server}",
    @config.driver.promote(successor.server, successor.era),
  )
}

fn Steward.report_failure(edit self, attempt: Str, outcome: Outcome) {
  if outcome is :failed(why) { @journal.say("couldn't {attempt}: {why}") }
}
