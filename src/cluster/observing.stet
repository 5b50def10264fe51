// How each poll adds to what the steward knows.
part of cluster

// The steward starts from the server that accepts writes, if there's exactly one.
pub fn Cluster.discover(poll: Poll) -> Cluster? {
  [server] = poll.writers() else return none
  Cluster.new(server, try poll.history_as_primary(server))
}

pub fn Cluster.observe(edit self, poll: Poll, max_lag: Lag) {
  // A failover keeps its successor until that server is the primary.
  claim (@phase == old @phase and @primary == old @primary)
    or (old @phase is :promoting(successor)
      and @phase is :watching
      and @primary == successor.server)

  // That's when it says that it accepts writes, in the era that it was given or a later one,
  // and has enough of the records that were known before this poll.
  claim if old @phase is :promoting(successor) {
    (@phase is :watching)
      == (poll.history_as_primary(successor.server) is some(history)
        and history.era() >= successor.era
        and history.inherited_from(old @known) + (old self).allowed_lag(max_lag)
          >= old @known.position)
  }

  claim @phase == old @phase
    or @known.inherits(old @known.position - (old self).allowed_lag(max_lag), old @known)

  // A switchover ends in the same way, or if it was called off, once the primary accepts writes.
  claim if @phase != old @phase or ((old self).is_calling_off() and poll.writers().has(@primary)) {
    @switchover is none
  } else {
    @switchover == old @switchover
  }

  claim every server in @former.retired { (old @former.retired).has(server) }

  // No era that a server has shown is ever forgotten. The phase holds the successor's own.
  claim @newest_era >= old @newest_era
  claim every report in poll.reports {
    if report.answer is :answered(status) {
      status.history().era() <= @newest_era or @has_begun_own_era(report.server, status.history())
    }
  }

  // No poll marks a server as shut out. An old primary that's still one of the servers rejoins
  // only as a copy in the present era.
  claim every server in @former.shut_out { (old @former.shut_out).has(server) }
  claim every server in old @former.shut_out {
    if not @former.shut_out.has(server) and poll.has(server) {
      (server == @primary and @phase != old @phase) or any report in poll.reports {
        report.server == server
          and report.answer is :answered(:replica(replica))
          and replica.history.era() == @known.era()
      }
    }
  }

  // One that says that it accepts writes may be doing so until it answers as a copy or isn't one
  // of the servers.
  claim every server: Name {
    @former.revived.has(server)
      == (@former.shut_out.has(server)
        and may_be_writing(server, poll, (old @former.revived).has(server)))
  }

  // The last known position never goes back while the primary is the same, and no era is dropped.
  claim if @phase == old @phase { @known.position >= old @known.position }
  claim if @phase == old @phase { not (old @known).has_diverged_from(@known) }

  // It reaches at least as far as any other server that answered as a copy and hasn't diverged.
  claim every report in poll.reports {
    if report.answer is :answered(:replica(replica))
        and report.server != @primary
        and not replica.history.has_diverged_from(@known) {
      replica.history.position <= @known.position
    }
  }

  // And as far as the primary said, unless that is set aside.
  claim if poll.history_as_primary(@primary) is some(history) and not @set_aside.has(@primary) {
    history.position <= @known.position
  }

  // Only an answer changes whether it's short of records.
  claim @is_primary_short
    == if poll.history_as_copy(@primary) is some(history) {
      history.position + max_lag < @known.position
    } else {
      old @is_primary_short and not poll.writers().has(@primary)
    }

  // Each other server is set aside, or not, as its report calls for.
  claim every report in poll.reports {
    if poll.has_each_once() and report.server != @primary {
      @has_judged(report, earlier: (old self).fault_unless_primary(report.server))
    }
  }

  // No copy in service is taking records from a suspect, unless its era vouches for it.
  claim every report in poll.reports {
    if poll.has_each_once() and @is_in_service(report.server) { not @is_being_misled(report) }
  }

  // Suspicion has to start somewhere. Until it does, a copy is set aside only as diverged.
  claim if poll.has_each_once() and (old self).has_no_suspect() and @has_no_new_suspect(poll) {
    @has_judged_by_history_alone(poll)
  }

  // The primary is set aside if it has lost records or diverged, and then it stays so.
  claim every report in poll.reports {
    if poll.has_each_once() and report.server == @primary and @phase == old @phase {
      @set_aside.has(@primary)
        == ((old @set_aside).has(@primary) or shows_unsound_primary(report, old @known))
    }
  }

  @forget_removed_servers(poll)
  @observe_eras(poll)
  @observe_promotion(poll, max_lag)
  prove every report in poll.reports {
    if report.server != @primary {
      @set_aside.get(report.server) == (old self).fault_unless_primary(report.server)
    } else {
      @phase != old @phase or @set_aside.has(@primary) == (old @set_aside).has(@primary)
    }
  }

  prove every server in @former.shut_out { (old @former.shut_out).has(server) }
  prove every server in old @former.shut_out {
    if poll.has(server) {
      @former.shut_out.has(server) or (server == @primary and @phase != old @phase)
    }
  }

  prove if (old self).has_no_suspect() { @has_no_suspect() }

  // The primary comes first, since the others are judged by its history.
  @observe_primary(poll)
  @observe_positions(poll)
  @observe_shortfall(poll, max_lag)
  prove if (old self).has_no_suspect() and not @set_aside.has(@primary) { @has_no_suspect() }
  @judge_others(poll)
  prove if poll.has_each_once() and (old self).has_no_suspect() and @has_no_new_suspect(poll) {
    @has_judged_by_history_alone(poll)
  }

  @former.observe_revivals(poll)
  @readmit(poll)
  if @is_calling_off() and poll.writers().has(@primary) { @switchover = none }
}

// `was_writing` says whether it may have been before this poll.
pub spec fn may_be_writing(server: Name, poll: Poll, was_writing: Bool) -> Bool {
  (poll.writers().has(server) or (was_writing and poll.has(server))) and not poll.is_copy(server)
}

// Whether the primary's own report shows that it has lost records or diverged.
pub spec fn shows_unsound_primary(report: Report, known: History) -> Bool {
  match report.answer {
    :silent(_) => false
    :answered(:primary(said)) => not said.history.continues(known)
    :answered(:replica(said)) => said.history.has_diverged_from(known)
  }
}

// These are the ones that no --server option names any more.
fn Cluster.forget_removed_servers(edit self, poll: Poll) {
  claim every report in poll.reports {
    @set_aside.get(report.server) == (old @set_aside).get(report.server)
  }

  claim if (old self).has_no_suspect() { @has_no_suspect() }
  claim every server in @former.retired { (old @former.retired).has(server) }
  claim every server: Name {
    @former.shut_out.has(server)
      == ((old @former.shut_out).has(server) and (server == @primary or poll.has(server)))
  }

  claim every server: Name {
    @former.revived.has(server) == ((old @former.revived).has(server) and poll.has(server))
  }

  @set_aside.retain((server, _) => poll.has(server))
  @former.forget_removed(poll, @primary)
}

// As a copy, the successor doesn't use up its own era, so a promotion that stopped halfway is
// simply repeated.
fn Cluster.observe_eras(edit self, poll: Poll) {
  claim @newest_era >= old @newest_era
  claim every report in poll.reports {
    if report.answer is :answered(status) {
      status.history().era() <= @newest_era or @has_begun_own_era(report.server, status.history())
    }
  }

  for report in poll.reports {
    :answered(status) = report.answer else continue
    if status is :primary(_) or not @has_begun_own_era(report.server, status.history()) {
      @newest_era = max(@newest_era, status.history().era())
    }
  }
}

// Whether this is the successor, in the era that it was given, with nothing written in it yet.
pub fn Cluster.has_begun_own_era(self, server: Name, history: History) -> Bool {
  @phase == :promoting(Successor { server, era: history.era() })
    and history.eras.last()?.after == history.position
}

// A failover ends when the successor has been promoted, unless it lacks too many of the known
// records. Then it's judged as any second primary is.
fn Cluster.observe_promotion(edit self, poll: Poll, max_lag: Lag) {
  claim every server in old @former.shut_out {
    @former.shut_out.has(server) or (server == @primary and @phase != old @phase)
  }

  claim every server in @former.retired { (old @former.retired).has(server) }
  claim every server: Name {
    @former.revived.has(server)
      == ((old @former.revived).has(server) and @former.shut_out.has(server))
  }

  claim if @phase == old @phase { identical(self, old self) }
  claim every server: Name {
    server == @primary or @set_aside.get(server) == (old self).fault_unless_primary(server)
  }

  :promoting(successor) = @phase else return
  history = successor.history_if_promoted(poll) else return
  if @known.position - history.inherited_from(@known) <= @allowed_lag(max_lag) {
    _ = @install_primary(successor.server, history)
  }
}

// A primary that lacks records that were seen in an earlier poll has been wiped or restored. It
// stays set aside, because once it has written more, its numbers look right again.
fn Cluster.observe_primary(edit self, poll: Poll) {
  claim @known.continues(old @known)
  claim every other: Name {
    if other != @primary { @set_aside.get(other) == (old @set_aside).get(other) }
  }

  claim if poll.history_as_primary(@primary) is some(history) and not @set_aside.has(@primary) {
    @known == history
  }

  claim every report in poll.reports {
    if poll.has_each_once() and report.server == @primary {
      @set_aside.has(@primary)
        == ((old @set_aside).has(@primary) or shows_unsound_primary(report, old @known))
    }
  }

  if @set_aside.has(@primary) { return }
  if poll.history_as_primary(@primary) is some(history) {
    if history.continues(@known) {
      @known = history
    } else {
      @set_aside[@primary] = :suspect(:diverged)
    }
  }

  has_diverged_as_copy = poll.copies()
    .any(each => each.server == @primary and each.replica.history.has_diverged_from(@known))
  if has_diverged_as_copy { @set_aside[@primary] = :suspect(:diverged) }
}

// A misled copy's records count too, since they may be true ones.
fn Cluster.observe_positions(edit self, poll: Poll) {
  claim @known.eras == old @known.eras and @known.position >= old @known.position
  claim every each in poll.copies() {
    if each.server != @primary and not each.replica.history.has_diverged_from(@known) {
      each.replica.history.position <= @known.position
    }
  }

  for each in poll.copies() {
    if each.server == @primary and @set_aside.has(@primary) { continue }
    history = each.replica.history
    if not history.has_diverged_from(@known) { @known.extend_to(history.position) }
  }
}

// A primary that accepts writes has all the known records, or else it's set aside.
fn Cluster.observe_shortfall(edit self, poll: Poll, max_lag: Lag) {
  if poll.history_as_copy(@primary) is some(history) {
    @is_primary_short = @known.position - history.position > max_lag
  } else if poll.writers().has(@primary) {
    @is_primary_short = false
  }
}

// An old primary rejoins only once a person has brought it up to the present era.
fn Cluster.readmit(edit self, poll: Poll) {
  proved require every each in poll.copies() { not @former.revived.has(each.server) }
  claim every server: Name {
    @former.revived.has(server) == (old @former.revived).has(server)
  }

  claim every server in @former.retired { (old @former.retired).has(server) }
  claim every server in @former.shut_out { (old @former.shut_out).has(server) }
  claim every server in old @former.shut_out {
    @former.shut_out.has(server)
      or (server != @primary and any report in poll.reports {
        report.server == server
          and report.answer is :answered(:replica(replica))
          and replica.history.era() == @known.era()
      })
  }

  claim every report in poll.reports {
    if poll.has_each_once() and report.answer is :answered(:primary(_)) {
      @former.shut_out.has(report.server) == (old @former.shut_out).has(report.server)
    }
  }

  for report in poll.reports {
    if report.server == @primary or @set_aside.has(report.server) { continue }
    if report.answer is :answered(:replica(replica)) and replica.history.era() == @known.era() {
      @former.release(report.server)
    }
  }
}
