// What the steward knows about the servers, and how each poll adds to that.
import json { Json }
import ./history { History }
import ./poll { Name, Poll, Replica, Report }

// Why a server is set aside.
pub type Fault = diverged | second_primary

pub data Cluster {
  primary: Name,
  known: History,  // the primary's history, as far as any server has been seen to have it
  set_aside: Map<Name, Fault> = Map(),
}

pub Cluster is Json { is_saved = true }

// The steward starts from the server that accepts writes, if there's exactly one.
pub fn Cluster.discover(poll: Poll) -> Cluster? {
  [server] = poll.writers() else return none
  Cluster { primary: server, known: try poll.history_as_primary(server) }
}

pub fn Cluster.observe(edit self, poll: Poll) {
  @set_aside.retain((server, _) => poll.has(server))

  // The primary comes first, since the others are judged by its history.
  if poll.history_as_primary(@primary) is some(history) { @observe_primary(history) }
  for report in poll.reports { @observe_report(report) }
}

// A primary that lacks records that were seen in an earlier poll has been wiped or restored. It
// stays set aside, because once it has written more, its numbers look right again.
fn Cluster.observe_primary(edit self, history: History) {
  if @set_aside.has(@primary) { return }
  if history.continues(@known) { @known = history } else { @set_aside[@primary] = :diverged }
}

fn Cluster.observe_report(edit self, report: Report) {
  server = report.server
  match report.answer {
    :silent(_) => {}
    :answered(:primary(_)) => if server != @primary { @set_aside[server] = :second_primary }
    :answered(:replica(replica)) => @observe_copy(server, replica)
  }
}

fn Cluster.observe_copy(edit self, server: Name, replica: Replica) {
  if server == @primary and @set_aside.has(server) { return }
  if replica.history.has_diverged_from(@known) {
    @set_aside[server] = :diverged
    return
  }

  @set_aside.swap_remove(server)
  @known.extend_to(replica.history.position)
}

// Whether the primary accepts writes, and every other server is a sound copy in contact with it.
pub fn Cluster.is_well(self, poll: Poll) -> Bool {
  @set_aside.is_empty() and poll.reports.all(report => match report.answer {
    :silent(_) => false
    :answered(:primary(_)) => report.server == @primary
    :answered(:replica(replica)) =>
      report.server != @primary and replica.is_in_contact_with(@primary)
  })
}
