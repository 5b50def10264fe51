// When a person may name the primary, and what that does to the other servers.
part of cluster

// Whether this server, which accepts writes, may have all the records of its era. It doesn't if it
// has lost some, or if another server was given that number. Who had an earlier era isn't kept.
pub fn Cluster.may_own_era(self, server: Name, history: History) -> Bool {
  era = history.era()
  if era < @known.era() { return false }
  if @phase is :promoting(successor) and era == successor.era {
    return server == successor.server and era != @known.era()
  }

  // Who showed a later era isn't kept, but that server was taken out of service for it.
  if era > @known.era() {
    return era > @newest_era or @set_aside.has(server) or @former.shut_out.has(server)
  }

  server == @primary and not @set_aside.has(server) and history.continues(@known)
}

// Takes this server's history as the true one. If its records were in doubt, the others' now are.
pub fn Cluster.adopt(edit self, server: Name, history: History, poll: Poll) {
  proved require poll.history_as_primary(server) == history
  claim not @is_changing_primary()
  claim @primary == server and @known.era() == history.era() and @known.position >= history.position
  claim every report in poll.reports {
    if (old self).fault_unless_primary(server) == :suspect(:misled)
        and poll.has_each_once()
        and @is_in_service(report.server) {
      report.answer is :answered(:replica(replica)) and @vouches_for(replica)
    }
  }

  if @install_primary(server, history) == :suspect(:misled) { @suspect_others(poll) }
  @observe(poll, max_lag: 0)  // No successor is left for the lag to apply to.
}

fn Cluster.suspect_others(edit self, poll: Poll) {
  claim @set_aside.has(@primary) == (old @set_aside).has(@primary)
  claim every report in poll.reports { report.server == @primary or @is_suspect(report.server) }

  for report in poll.reports {
    if report.server != @primary and @set_aside.get(report.server) != :suspect(:second_primary) {
      @set_aside[report.server] = :suspect(:misled)
    }
  }
}
