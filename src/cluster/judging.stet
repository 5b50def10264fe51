// Which of the other servers are set aside after a poll, and which of those are suspects.
part of cluster

// Sets aside or clears each server but the primary.
fn Cluster.judge_others(edit self, poll: Poll) {
  claim @set_aside.get(@primary) == (old @set_aside).get(@primary)
  claim every report in poll.reports {
    if poll.has_each_once() and report.server != @primary {
      @has_judged(report, earlier: (old @set_aside).get(report.server))
    }
  }

  claim every report in poll.reports {
    if poll.has_each_once() and not @set_aside.has(report.server) and report.server != @primary {
      not @is_being_misled(report)
    }
  }

  claim if poll.has_each_once() and (old self).has_no_suspect() and @has_no_new_suspect(poll) {
    @has_judged_by_history_alone(poll)
  }

  newcomers = @new_suspects(poll)
  exposed = poll.with_followers(@suspects().union(newcomers))
  prove every each in poll.copies() { not (poll.has_each_once() and newcomers.has(each.server)) }
  prove every report in poll.reports {
    if poll.has_each_once() and report.answer is :answered(:replica(replica)) {
      exposed.has(report.server) == (@is_suspect(report.server) or replica.is_fed_by_any(exposed))
    }
  }

  prove if @has_no_suspect() and @has_no_new_suspect(poll) { exposed.is_empty() } by {
    prove newcomers.is_empty()
  }

  spec start = self
  @set_aside = @faults_after(poll, exposed)
  prove every server, _ in @set_aside {
    if @is_suspect(server) { exposed.has(server) }
  }

  prove every report in poll.reports {
    if poll.has_each_once() and report.server != @primary {
      @has_judged(report, start.set_aside.get(report.server))
        and (@set_aside.has(report.server) or not @is_being_misled(report))
    }
  } by {
    fault_is_right(start, self, report, exposed)
  }
}

fn Cluster.suspects(self) -> Set<Name> {
  claim every server: Name { result.has(server) == @is_suspect(server) }

  Set.of(@set_aside.keys().filter(server => @set_aside[server] is :suspect(_)))
}

// The servers that are suspects because of the writes that they accept in this poll.
fn Cluster.new_suspects(self, poll: Poll) -> Set<Name> {
  claim every server in result { poll.writers().has(server) }
  claim every server in poll.writers() {
    server == @primary or @former.shut_out.has(server) or result.has(server)
  }

  claim every report in poll.reports { not @is_overwriting(report) or result.has(report.server) }
  claim if @has_no_new_suspect(poll) { result.is_empty() }

  rivals = poll.writers().filter(server => server != @primary and not @former.shut_out.has(server))
  overwriters = poll.reports.filter(report => @is_overwriting(report)).map(report => report.server)
  Set.of(rivals + overwriters)
}

// Whether this is a former primary that's writing other records in place of some that it has lost.
pub fn Cluster.is_overwriting(self, report: Report) -> Bool {
  report.server != @primary
    and @former.shut_out.has(report.server)
    and report.answer is :answered(:primary(said))
    and said.history.ends_early_in(@known)
}

fn Cluster.faults_after(self, poll: Poll, exposed: Set<Name>) -> Map<Name, Fault> {
  proved require every report in poll.reports {
    not @is_overwriting(report) or exposed.has(report.server)
  }

  claim result.get(@primary) == @set_aside.get(@primary)
  claim every server, fault in result {
    @set_aside.get(server) == fault or match fault {
      :diverged => true
      :suspect(:diverged) => @is_suspect(server)
      :suspect(:second_primary) => poll.writers().has(server) and not @former.shut_out.has(server)
      :suspect(:misled) => exposed.has(server)
    }
  }

  claim every report in poll.reports {
    if poll.has_each_once() and report.server != @primary {
      result.get(report.server) == @fault_of(report, exposed)
    }
  }

  var faults = @set_aside
  for report in poll.reports {
    if report.server == @primary { continue }
    if @fault_of(report, exposed) is some(fault) {
      faults[report.server] = fault
    } else {
      faults.swap_remove(report.server)
    }
  }

  faults
}

// `exposed` has the suspects, and the copies that are taking records from them.
fn Cluster.fault_of(self, report: Report, exposed: Set<Name>) -> Fault? {
  server = report.server
  earlier = @set_aside.get(server)
  match report.answer {
    :silent(_) => earlier
    :answered(:primary(_)) if not @former.shut_out.has(server) => :suspect(:second_primary)
    :answered(:primary(_)) => if @is_overwriting(report) { :suspect(:misled) } else { earlier }
    :answered(:replica(replica)) => fault_of_copy(
      @exposure_of(server, replica, exposed),
      has_diverged: @has_diverged(server, replica.history),
      was_suspect: earlier is some(:suspect(_)),
    )
  }
}

// What wrong records a copy may have.
type Exposure =
  | clear         // It isn't exposed, or it has reached the era of a sound primary.
  | to_suspect    // any that a suspect has
  | to_overwrite  // some that replaced lost ones, so its numbers can't show where it has diverged

fn Cluster.exposure_of(self, server: Name, replica: Replica, exposed: Set<Name>) -> Exposure {
  // The wrong records have the right numbers, so only a sound primary's era can clear a copy.
  is_cleared = not @set_aside.has(@primary) and replica.history.era() == @known.era()
  if is_cleared or not exposed.has(server) { return :clear }

  follows_loss = @set_aside.has(@primary)
    or replica.is_fed_by_any(@former.shut_out)
    or @set_aside.get(server) == :suspect(:misled)
  if follows_loss { :to_overwrite } else { :to_suspect }
}

table fault_of_copy(exposure: Exposure, has_diverged: Bool, was_suspect: Bool) -> Fault? {
  :to_overwrite | _     | _     => :suspect(:misled)
  _             | true  | true  => :suspect(:diverged)
  _             | true  | false => :diverged
  :to_suspect   | false | _     => :suspect(:misled)
  :clear        | false | _     => none
}

// Why this server is set aside, once it isn't the primary.
pub spec fn Cluster.fault_unless_primary(self, server: Name) -> Fault? {
  if server == @primary and @set_aside.has(server) {
    :suspect(:misled)
  } else {
    @set_aside.get(server)
  }
}

// Whether this server may have the wrong records, however right its numbers look.
pub spec fn Cluster.is_suspect(self, server: Str) -> Bool {
  @set_aside.get(server) is some(:suspect(_))
}

pub spec fn Cluster.has_no_suspect(self) -> Bool {
  every server: Name { not @is_suspect(server) }
}

// Whether the primary is sound, and any other server that accepts writes has been shut out, and
// isn't short of the end of its era.
pub spec fn Cluster.has_no_new_suspect(self, poll: Poll) -> Bool {
  not @set_aside.has(@primary)
    and (every server in poll.writers() { server == @primary or @former.shut_out.has(server) })
    and every report in poll.reports { not @is_overwriting(report) }
}

pub spec fn Cluster.has_judged_by_history_alone(self, poll: Poll) -> Bool {
  every report in poll.reports {
    if report.server != @primary and report.answer is :answered(:replica(replica)) {
      fault = @set_aside.get(report.server)
      if @has_diverged(report.server, replica.history) { fault == :diverged } else { fault is none }
    }
  }
}

// Whether this copy has reached the era of a sound primary.
pub spec fn Cluster.vouches_for(self, replica: Replica) -> Bool {
  not @set_aside.has(@primary) and replica.history.era() == @known.era()
}

pub spec fn Cluster.is_being_misled(self, report: Report) -> Bool {
  report.answer is :answered(:replica(replica))
    and replica.in_contact
    and replica.source is some(source)
    and @is_suspect(source)
    and not @vouches_for(replica)
}

// Whether a server other than the primary stands as its report calls for. `earlier` is why it was
// set aside until then. A suspect stays one until it's a sound copy in a sound primary's era.
pub spec fn Cluster.has_judged(self, report: Report, earlier: Fault?) -> Bool {
  fault = @set_aside.get(report.server)
  was_suspect = earlier is some(:suspect(_))
  match report.answer {
    :silent(_) => fault == earlier
    :answered(:primary(said)) => if not @former.shut_out.has(report.server) {
      fault == :suspect(:second_primary)
    } else if said.history.would_overwrite(@known) {
      fault == :suspect(:misled)
    } else {
      not was_suspect or @is_suspect(report.server)
    }
    :answered(:replica(replica)) => {
      is_misled = (was_suspect and not @vouches_for(replica))
        or (@set_aside.has(@primary) and replica.in_contact and replica.source == @primary)
      may_be_misled = replica.in_contact and not @vouches_for(replica)
      if @has_diverged(report.server, replica.history) {
        fault is not none and (not was_suspect or @is_suspect(report.server))
      } else if is_misled {
        fault == :suspect(:misled)
      } else {
        fault is none or may_be_misled
      }
    }
  }
}

proof fn fault_is_right(start: Cluster, end: Cluster, report: Report, exposed: Set<Name>) {
  require end.primary == start.primary and report.server != start.primary
  require end.phase == start.phase
    and end.known == start.known
    and identical(end.former.shut_out, start.former.shut_out)
  require end.set_aside.has(end.primary) == start.set_aside.has(start.primary)
  require end.set_aside.get(report.server) == start.fault_of(report, exposed)
  require every server, _ in end.set_aside {
    if end.is_suspect(server) { exposed.has(server) }
  }

  require if report.answer is :answered(:replica(replica)) {
    exposed.has(report.server)
      == (start.is_suspect(report.server) or replica.is_fed_by_any(exposed))
  }

  claim end.has_judged(report, start.set_aside.get(report.server))
  claim end.set_aside.has(report.server) or not end.is_being_misled(report)
}
