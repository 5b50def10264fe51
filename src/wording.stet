// The sentences that the operator reads.
import ./cluster { Cluster, Fault, Setback }
import ./failover { Obstacle }
import ./history { History }
import ./poll { Report }
import ./switchover { Refusal }

// It has no positions, so it stays the same from round to round while nothing happens.
pub fn describe_report(report: Report) -> Text {
  server = report.server
  match report.answer {
    :silent(why) => "{server} doesn't answer: {why}"
    :answered(:primary(_)) => "{server} accepts writes"
    :answered(:replica(replica)) => {
      source = replica.source else return "{server} is a copy that follows nobody"
      if replica.in_contact {
        "{server} follows {source}"
      } else {
        "{server} has lost contact with {source}"
      }
    }
  }
}

pub fn describe_report_in_full(report: Report) -> Text {
  details = match report.answer {
    :silent(_) => ""
    :answered(:primary(primary)) => " ({describe_history(primary.history)})"
    :answered(:replica(replica)) =>
      " ({describe_history(replica.history)}, applied {replica.applied})"
  }

  describe_report(report) + details
}

fn describe_history(history: History) -> Text { "era {history.era()}, position {history.position}" }

pub const no_primary = "no primary is known, until exactly one server accepts writes"

pub fn describe_cluster(cluster: Cluster) -> List<Text> {
  var lines: List<Text> = [describe_phase(cluster)]
  for server in cluster.former.shut_out {
    standing = if cluster.former.revived.has(server) {
      "has to be shut out again"
    } else {
      "is shut out"
    }

    lines.push("{server} {standing}")
  }

  for server, fault in cluster.set_aside {
    lines.push("{server} is set aside: {describe_fault(fault)}")
  }

  lines
}

fn describe_phase(cluster: Cluster) -> Text {
  if cluster.switchover is some(switching) and cluster.phase is not :shutting_out {
    change = if cluster.is_calling_off() { "calling off the switchover" } else { "switching over" }
    return "{change} from {cluster.primary} to {switching.server}"
  }

  match cluster.phase {
    :watching => "the primary is {cluster.primary}, in era {cluster.known.era()}"
    :shutting_out | :choosing => "failing over from {cluster.primary}"
    :promoting(successor) => "failing over from {cluster.primary} to {successor.server}"
  }
}

table describe_fault(fault: Fault) -> Str {
  :diverged or :suspect(:diverged) => "its history has diverged"
  :suspect(:second_primary)        => "it has accepted writes, and isn't the primary"
  :suspect(:misled)                => "its records may not be the primary's"
}

pub table describe_refusal(refusal: Refusal) -> Str {
  :unknown_server      => "it isn't one of the servers"
  :under_way           => "a change of primary is under way"
  :primary_not_working => "the primary isn't working"
  :other_writer        => "another server may be accepting writes"
  :unfit               => "it isn't a sound copy in contact with the primary"
  :never_promote       => "it's never to be promoted"
}

pub fn describe_setback(setback: Setback) -> Text {
  match setback {
    :stop_failed(why) => "the primary's writes couldn't be stopped: {why}"
    :shut_out_failed(server, why) => "{server} couldn't be shut out: {why}"
    :out_of_patience => "the patience ran out"
    :primary_set_aside => "the primary was set aside"
    :successor_set_aside => "the successor was set aside"
    :other_writer => "another server accepted writes"
    :never_promote_successor => "the successor is never to be promoted"
  }
}

pub fn describe_obstacle(obstacle: Obstacle) -> Text {
  reason: Text = match obstacle {
    :primary_set_aside => "the primary is set aside, so a person has to adopt a server"
    :copy_in_contact(server) => "{server} is still in contact with the primary"
    :too_few_witnesses(agree, needed) =>
      "only {agree} of the {needed} copies needed have lost the primary"
    :other_writer => "another server may be accepting writes"
    :no_fit_copy => "no sound copy is close enough to the last known position"
    :only_never_promote_copies => "the only fit copies are never to be promoted"
    :too_soon => "the primary is lost, but may yet come back"
    :still_active(server) => "{server} was shut out, but is still active"
    :silent_copy(server) => "{server} may have more records than the copies that answered"
    :no_era_left => "the era numbers have run out"
    :never_promote_successor => "the successor is never to be promoted"
    :successor_unavailable => "the successor doesn't answer as a sound copy"
    :successor_trails => "the successor trails the last known position too far"
    :catching_up => "the successor is still applying its records"
    :primary_silent => "the primary doesn't answer as a copy"
    :primary_trails => "the primary answers without all the known records"
  }

  "waiting: {reason}"
}
