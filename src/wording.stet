// The sentences that the operator reads.
import ./cluster { Cluster, Fault }
import ./history { History }
import ./poll { Report }

// It has no positions, so it stays the same from round to round while nothing happens.
pub fn describe_report(report: Report) -> Text {
  server = report.server
  match report.answer {
    :silent(why) => "{server} doesn't answer: {why}"
    :answered(:primary(_)) => "{server} accepts writes"
    :answered(:replica(replica)) => {
      source = replica.source else return "{server} is a copy that follows nobody"
      if replica.in_contact {
        "{server} follows {source}"
      } else {
        "{server} has lost contact with {source}"
      }
    }
  }
}

pub fn describe_report_in_full(report: Report) -> Text {
  details = match report.answer {
    :silent(_) => ""
    :answered(:primary(primary)) => " ({describe_history(primary.history)})"
    :answered(:replica(replica)) =>
      " ({describe_history(replica.history)}, applied {replica.applied})"
  }

  describe_report(report) + details
}

fn describe_history(history: History) -> Text { "era {history.era()}, position {history.position}" }

pub const no_primary = "no primary is known, until exactly one server accepts writes"

pub fn describe_cluster(cluster: Cluster) -> List<Text> {
  var lines: List<Text> = ["the primary is {cluster.primary}, in era {cluster.known.era()}"]
  for server, fault in cluster.set_aside {
    lines.push("{server} is set aside: {describe_fault(fault)}")
  }

  lines
}

table describe_fault(fault: Fault) -> Str {
  :diverged       => "its history has diverged"
  :second_primary => "it has accepted writes, and isn't the primary"
}
